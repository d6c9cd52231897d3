P5 128 16 255
LL2WW5PP@55OMMC22NOOFOOKHHIWWCUUK:ICJ>BXA@3?IVPCVH2=>RFD9?=Q8T?O;;SYYMFFK99577WEEWNNXFFSWWIJJKSS<<6>>LSSCNNVBB@;;KIIC::J??7RR9HHLL2WW5PP@55OMMC22NOOFOOKHHIWWCUU>E4I5FK;SRG8?K5E8OU2FL@UHBFNS82I;;SYYMFFK99577WEEWNNXFFSWWIJJKSS<<6>>LSSCNNVBB@;;KIIC::J??7RR9HH774TT<==F88522GSSG::M??V55K;;POOT:=Q93=UAHAPS53<XGYLVTC7BJ75LM4;AA4UU[66C77JZZ7@@X[[RZZIVV<IIJDDMM:TTMDDQ77B;;GWW\JJU77WRR<::=66774TT<==F88522GSSG::M??V55K;;POOWC3CLFXC942LJ7IRFSQD47MVP?LB8L87AA4UU[66C77JZZ7@@X[[RZZIVV<IIJDDMM:TTMDDQ77B;;GWW\JJU77WRR<::=66??6<<@HHIOOVMM0MMRGG3SSRDD744344P;NPJ<8PY;VFVKEVOPWX=BUB6A<GMQ9YLL=99DBBJBB>LLTVVWHHM::VHH><<U<<VV=JJG77LTTC88L>>X??NAAUYYD;;:==??6<<@HHIOOVMM0MMRGG3SSRDD744344>JK<65JY6R7D385=GO<P2?7QX:DY6LW?LL=99DBBJBB>LLTVVWHHM::VHH><<U<<VV=JJG77LTTC88L>>X??NAAUYYD;;:==QQOUUVFF?99JTTASS;992443LL>KK733SES7TP>XQFDCQBW3FDR<O:V:IK635SH2<<LWWEGGKGGS==4PPOTTCOOGYYK44ZNNYY9<<K::@LLYXXCUUMEEBSS<HHU88H[[QQOUUVFF?99JTTASS;992443LL>KK733EX@S5CNUTHON9LBWMT2TDQ:O?4KNHD>J<<LWWEGGKGGS==4PPOTTCOOGYYK44ZNNYY9<<K::@LLYXXCUUMEEBSS<HHU88H[[DDHJJB00FNN<EEIVVA00<GGMJJG446CCYNGTO:;:BNAV32JAEUKH5@5=5V?RTQ@C99VNNUMMP??7XX7QQ5AASII[DD7CC5HH886BBG77B]]U]]A[[6<<Q]]RLLP99FHHDDHJJB00FNN<EEIVVA00<GGMJJG446CC6KA96D7?OQHMX@CEBGEPL><UIAUQ6MW299VNNUMMP??7XX7QQ5AASII[DD7CC5HH886BBG77B]]U]]A[[6<<Q]]RLLP99FHH@@;FF1>>0WW0;;5GG>WW:HHP88O88IHHX:JWKN6;<RQ<4U@4SALYX=GH4;G4IF8@[[Z==KAA944;77FLL=[[?GGX66=TTFYYSSVPPMKK\[[BFF:GG>EEWDD?HHGWWB77@@;FF1>>0WW0;;5GG>WW:HHP88O88IHH8U3?9GW:D@7@N5>M4EARAF3IM2H<HXNO[[Z==KAA944;77FLL=[[?GGX66=TTFYYSSVPPMKK\[[BFF:GG>EEWDD?HHGWWB77KK7MM4VV3UU3EE9HHW77WDDN==2==MCC6C@=>EJI6<GSWM@3>V9YB?I3KQYAKM6L;;[GG?MMWBB8HHQBB@PPOFF>CC5::I??UUIAA[PP:77QAA;::<KK9LL9@@HMMIEEKK7MM4VV3UU3EE9HHW77WDDN==2==MCCJU:>NRDJO;<:EU>WI;INSR;F;>W3LHK8;;[GG?MMWBB8HHQBB@PPOFF>CC5::I??UUIAA[PP:77QAA;::<KK9LL9@@HMMIEE00KCCADDG77P77?AAETT4MMQUUI<<BKK8G8WM2T2Y9E7@2YDGPE6TV9YMBOR<PGD@@MIIHPPN77>==HCCLWWX;;QJJOAA4AAVVCLL<BB]EE=YY=SSH66KVVSYYN99QLL00KCCADDG77P77?AAETT4MMQUUI<<BKK4=P7C=O7B4H;N?4SA:=C;9J9T5=MX9RF@@MIIHPPN77>==HCCLWWX;;QJJOAA4AAVVCLL<BB]EE=YY=SSH66KVVSYYN99QLL