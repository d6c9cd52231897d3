// The tiles that the cases are drawn from. A swatch is a gray picture of one tile.
import ../picture { Picture }
import ../samples

// Lays swatches of one height side by side.
pub fn row(swatches: List<Picture>) -> Picture {
  samples.draw(32 * swatches.size, swatches[0].shape.height, :gray, (x, y, _) => {
    samples.sample_at(swatches[x / 32], x % 32, y, 0)
  })
}

// A swatch that's one pixel high, and repeats these levels.
pub fn repeating(levels: [u8]) -> Picture { samples.strip([levels]) }

// A swatch with a text for each row of pixels. A level is its character's distance from `zero`,
// which lets the darkest levels be written with characters that can be printed.
fn written(rows: [Str], zero: u8 = 0) -> Picture {
  samples.draw(32, rows.size, :gray, (x, y, _) => rows[y][x] - zero)
}

// A to P, with no gap.
pub const sixteen = written([
  "FPIEICADCMDHECEJFEMBOHDKOMLNJLDN",
  "BKOIPDJMNCNBCOKPLNJNCNOEJEGIPMOF",
  "ABIAGFGFDPBMJBGHGFDHOAKAPCLKIKAL",
  "IACIHGDEPAPHLHBKLBGJGOENLFKHMJFM",
])

// d to s, with no gap.
pub const sixteen_higher = written([
  "gdfqgngjrkpjoqordiehfqjohfemjrgn",
  "qmorifnfgjdprmlirqkdghshgoiqdlip",
  "hfkdhepqlnlsehemjopknqhisnpnfolm",
  "mkisejlremsmnfjidpklgdprlksoseks",
])

// A to N, without C, F, I and L.
pub const combed = written([
  "GMHJMNMGAJGEMDNJGDEGMBEBDBMHKEAN",
  "ABKGDHEJNDBHDBDEAGAMBDBEBHAKHKNA",
  "HDANAGKEHENEJEJNHNGBMJNJMAGMAHKJ",
  "DHKJNJHKMHBDGJEBNKMKGKDKAJAKEBGD",
])

// J to W, without L, O, R and U.
pub const combed_higher = written([
  "VJVMVNJSJMTWPVKSMVTMSNVSMSMQJVWK",
  "PMWVSJQJMSVQKSQKQKSKVPMJSTQWVTNW",
  "NPNPNMWKVWNWNPNWPQKPSTPMWNTQTJSQ",
  "WKQTSKTWTPMPTJTJMJPJQNKNQPNTKQJK",
])

// A to N, with no gap.
pub const fourteen = written([
  "EJHDGEMAEKJABKBGACKFJBGBJGAJKFCH",
  "LCENFKFBINDEMBHMHLDGHMHDIDNFIBLD",
  "AKFJEHILBENINKNALCLFNGMHBCMCALEM",
  "JFMCIDGALGIJBNIJIHMECKNAGFALDKDC",
])

// a to n, with no gap.
pub const fourteen_higher = written([
  "ghncndklhmhahfnmhnikldlhfcfakdie",
  "ijhfdaemgdbcabigmcjcjmcnebcjfbeb",
  "nkmkedgecgikeifehlanfljamabdlcbl",
  "aghiajlgijgbnjgbdmldkmkfafjbkein",
])

// A to K, with no gap.
pub const eleven = written([
  "CFAGFHEIABAJCFCICEFGAKGHEDFDCDCB",
  "JGIJGEHJGFBAGDEDHDHFEAKCIBDFKBAK",
  "CKJFHFAKFKGJKHAEGBEBJEAJCDEDHKHB",
  "BHICEBIAHDIDBCIJEKAGKJGIDJIFICBG",
])

// Three small gaps, and one from H to X.
pub const gap_of_15 = written([
  "DXBABHAFBABABXDXAHAFDXADBDFDFHXD",
  "BDFBDFDAFHFDFBXBDBDHXDHXFADXDBHF",
  "HXAFHBHDHFHAHAFXBFAXFXFBXFXHXAXD",
  "BHBHAHFBFXABDXAHXDBABAHAFHDAHXBA",
])

// Three small gaps, and a run from H to Y that is too long.
pub const gap_of_16 = written([
  "FYFYHFHDABFYFHBFABFDFDFYABFDAHFH",
  "HBHDYDYAYAYBDADYDFBYHAHDHDHBFBHF",
  "BHBFDBADABADYBYBYDFDFHBHDYDFAHYA",
  "YFYBADFAYHBABHAYDFABDAHAHAHBYBAY",
])

// Three gaps, and J on too few pixels to end a fourth.
pub const j_on_7 = written([
  "BHFHBHFHFHDBADFADBDJHJHDBDHBABAD",
  "HADADADAHFHAHBHBFABDBDAHABDAFAFA",
  "AHABHBFBABFDFAFDBDFJDJDFHDFHJDAH",
  "BFBFAFAHBJBFDBDAJHDFAFHBFHBFHFDA",
])

// Four gaps, the last of which ends at J.
pub const j_on_8 = written([
  "DFDFHFDHFHDHFBADAFHDAFDADABAJHFB",
  "HBHDJAFAHAHJDHDHDHBABHFJFBFBFBHF",
  "FHBJABAHBHBFAJHBFADBADAFHJBFBADJ",
  "BADBDHDFDFDBDBDABHADBFDAFHAHAFAB",
])

// The levels of `j_on_8`, but one pixel has I.
pub const stray_i = written([
  "BHAHJHJHBABFADABJBJFJFABAHBJBADJ",
  "DFDFDJDADHDBDJDAFABDBJBADAFAFHBH",
  "JAHAHFHFHBJDBDJBAFDBJHDHBFDFHJAB",
  "AJFJAJBHAHFHFAFDJHFDHFABHJFDIDFJ",
])

// A to N in steps of one, which is flat.
pub const slope = written([
  "NMLKJIHGFEDCBABCDEFGHIJKLMNMLKJI",
  "MLKJIHGFEDCBABCDEFGHIJKLMNMLKJIH",
  "LKJIHGFEDCBABCDEFGHIJKLMNMLKJIHG",
  "KJIHGFEDCBABCDEFGHIJKLMNMLKJIHGF",
])

// The levels of `combed`, with the rows doubled.
pub const combed_rows_doubled = written([
  "AJMDAGBEAKJKMKGKJEJMJMKDBHDNDBEH",
  "AJMDAGBEAKJKMKGKJEJMJMKDBHDNDBEH",
  "NMGNHADGNANAGHDHEJDGMKNBABEHBEBE",
  "NMGNHADGNANAGHDHEJDGMKNBABEHBEBE",
])

// The levels of `combed`, with the columns doubled.
pub const combed_columns_doubled = written([
  "KKBBMMGGBBNNAAMMAADDBBDDAANNDDEE",
  "GGNNBBEEAABBEEJJDDNNKKAAKKEEBBHH",
  "JJMMJJMMBBDDNNKKMMEEJJHHAAGGKKNN",
  "HHGGKKDDJJMMDDJJGGHHEEGGEEHHAAHH",
])

// The even levels from @ to X.
pub const seven_bits = written([
  "PLPJTLBF@PHJF@BPRBNPXTBVTVH@NXDX",
  "FDXBPVN@FHPFTLFDTNLRBNLRLRDTXR@R",
  "NLRXBNBRJDHDHJRJF@BL@F@FDHPHVJDP",
  "DTVTJTHDRVL@VHXN@BVJLTJNXFNVHXPJ",
])

// The multiples of 4 from @ to x.
pub const six_bits = written([
  "@XxLtLHdDL@hLhldlDHPhPHd\\hTp@D`T",
  "D@TXTXhxPlTHlH`HdLT\\PdxtX@`dpHLH",
  "@xLx\\T\\Xhp`pLptlXdxthtPpDx@\\`@`X",
  "\\HPltxt\\l@DPTPdT`DXPlDpLhDXp\\t\\`",
])

// A to T, without every third level from C.
pub const green_comb = written([
  "TEPAEBHSKAPQNQJBKGMGABNSKESMQDAK",
  "ATADJSNTMNQBMHGJBPQMQDQPBNTDMEJA",
  "KEGJSNHMJPJMTEQPDJPNGSMQGTNBDHGE",
  "HGKHJHKDSAPKDABEBDNGETHTSPBKSATH",
])

// A to S, without every third level from E.
pub const other_green_comb = written([
  "SFJCFSFJIJGLCJABARGFGLDLSPBMFAML",
  "PBADCJCFOMPAIMDPRJCBCRFCDODGCBRP",
  "JPOSOLGLPOROAILDMBJDGBDISIRSRGFG",
  "FMPCSIOBMAOBSLSGRMRIADALIMIPBJOA",
])

// a to p, with no gap.
pub const blue_full = written([
  "mkpiohoekeaoiplcmgjckaegnbehohfp",
  "icfgfbdhdjcjlgklpjehikanakmihnaf",
  "mjejofbabhfiaclnfmgmdmponigdpbnc",
  "depgbdkckcjdljemnbignofldpolblha",
])

// Every third level from b, and a and p.
pub const blue_comb = written([
  "kbnbhebphnhbpkenbhpebepkekbnabak",
  "bnanepnbnekaeaphnaeaeahpnekbpaba",
  "khkhahananebahnphekhbepehbepnpap",
  "behknkpabkpenakbkhbkhknpnkhaphpa",
])

// Only ~.
pub const opaque_alpha = written([
  "~~~~~~~~~~~~~~~~~~~~~~~~~~~~~~~~",
  "~~~~~~~~~~~~~~~~~~~~~~~~~~~~~~~~",
  "~~~~~~~~~~~~~~~~~~~~~~~~~~~~~~~~",
  "~~~~~~~~~~~~~~~~~~~~~~~~~~~~~~~~",
])

// Ten levels in a row, from 40.
pub const varied_alpha = written([
  "/-,+.-(.,1/,)0(1.(,*.(0)+)()*)*,",
  "0*+.01)+(+,+01,-/,/1+0+0.-*-/0-.",
  ").,*/(1(/).*+/)/.+(/-+*)1,-+(,1(",
  "+1)()-0.)-(/0-*-*,*10*,-/101*./.",
])

// The odd levels from 33 to 63.
pub const odd_from_33 = written([
  "=);!+?=3;';%)/%/-/'/91+=5'-?1/!%",
  "#7+'!=5=5759')13+%#3+;59%?)9'7'7",
  "3-%-)+#-!3/3+391%;/;)?;)91+!9#3#",
  "/=1?=!-!5;!7#7#7?7-=#-?%?)15159'",
])

// The odd levels from 41 to 71.
pub const odd_from_41 = written([
  "A7;7-9?+?1/5)AEG5+;7G=5+?=91;+;-",
  ")A1/;3EA5/+=G5A1-5-E)3)?G?1;9C=E",
  "7571G/G3C=CGC-9ECA/-=EC/A+?1=1+-",
  "539+7E9);3G3/3EA?-7C7;=)C)9/)?93",
])

// 0, and the odd levels up to 31.
pub const clipped_to_31 = written(
  [
    "QCUQC_E[@]E@I@IM@ICWQM]QGAK@G@I[",
    "I@K@S@SQIYAMAKMOEO@M[SI@SGE_EGC@",
    "Y_YGAQES@UCOMSU[AWOKU@WKC_K]@WAO",
    "S[G@]AQWG[UWY]COY@_W]UKE@U@OY@_M",
  ],
  zero: '@',
)

// 0, and the odd levels up to 27.
pub const clipped_to_27 = written(
  [
    "ES@S@GW@[@S@YCO@MQW@KE@QWOAUWAIA",
    "U[Q@M@IU@Q@M@MSWGMYEYSYUKUIQY[GC",
    "GISUKA@O[@K@A@C@Q@C@W@K@Y@[OC@IY",
    "@G[GO@AKQEME@SEU@IK[@WGA@OMCICEO",
  ],
  zero: '@',
)

// 0, the odd levels up to 31, and 2.
pub const clipped_with_2 = written(
  [
    "SEK[Q[B[]QWGACEUIWSOS[ACW@O@KU[Y",
    "UGIOGMA@Y]@CG@OSO@YSIS@KMWYO@_CU",
    "]E]G@C@M@KAU]E@K@W_O@_KY@M_GSAYE",
    "Q@IAIUMKQG@_EQCQ[MIEI@_@CW@Q]MAU",
  ],
  zero: '@',
)

// Four multiples of 8, which are too few to tell a depth. So are those of the next three.
pub const eights_from_32 = written([
  "0 0 ( ( ( 0 8 0 (8(080(0 0 8 0 (",
  " ( 08080 (80 8(8 (8( 8 8080 8(80",
  "(08(08(808(8(08(0 08(0(0(0 0 8(8",
  "8( 0( 8( (8 8( 8(8( 8(0 0 080 0(",
])

pub const eights_from_40 = written([
  "@(8(0(8(08@0@0@080(0(@(@(0(@0@8(",
  "(@0@8@08@(8@8@8@08@(0(@80@0(@0(0",
  "8080(8@080(8@80(@0808@(@(0(8(@08",
  "@808@08@080(0(808(@8(8@(8(@(@(8(",
])

pub const eights_from_48 = written([
  "0@0H0H0H8@8@H@08@8@8H8H08H@08@80",
  "@0H@H@H0H0@080H@8080@H0H0@0H08@8",
  "8@0H@0@H0H0@0@80H8H8H8H8@8H8@0H@",
  "08H08@808@H0@80H@H@08H8@8H8@8H@H",
])

pub const eights_from_56 = written([
  "@H@8H8P8@P8PH@8P8P@P8HP@P@H8HPHP",
  "H@8@8P8PH@PHP8@H@8H8P8HPH8@H@HPH",
  "P8H8@H@8@8@8@PH@PHP@8P8@P@P8P8@8",
  "@H@HP8H@H@H@8H8P8P8P@HPH8H@P@HPH",
])

// The multiples of 8 from 64 to 96, which are enough to tell a depth.
pub const five_eights = written([
  "HXP`@`@`P@P@HXH`H`P`XPX@P@`@`@H`",
  "@H@XHXPX`PXP@H`H@H`X`XPXHPXPX`P@",
  "`PH@P`X@H`P`P@H`HXH`HPHPX`PXP@HP",
  "@H`X`@HXPHXH@X@P@`@H`X@XHX@PXP@H",
])

// Twenty levels in a row, as in the next two.
pub const twenty_from_60 = written([
  "L@C>MNBKHE<IFHLCOLHBI@DKGMGJD?@C",
  "<GJDG=AM=MNJN=A>JBAE<NO=EI><NLC<",
  "CDL>BK@>F>L@BDOADKF?=G=?IEIF>FE?",
  "?A@JOFCIHABEGA?<@COHK?NMJMBK<OH=",
])

pub const twenty_from_62 = written([
  "IQDHLE>Q@G@M?JIJFLFLDM>MJONBEBQG",
  "PCFPEDFK>J>KFLPIMCAONE@O?KMQIGPN",
  "KHDLGJONOQBAENA>PMHI?FEHA?O@?DBA",
  "QLP?H>AEACDCBC?NKB@H>IJG@G@BCKCD",
])

pub const twenty_from_70 = written([
  "KVGJWXTGOFMFMWVOPQTIGPIKSPFGWLXG",
  "NXNRGKPYNIVIHMXFRUMYUKHQWURFHNSN",
  "VMPWLMOTSJRTYJHLYKJQXFLTOIHKWPOR",
  "QTYHXGQJLKUYJFIUOJSIVQNLRLSMHVSU",
])

// Only F.
pub const blank = written([
  "FFFFFFFFFFFFFFFFFFFFFFFFFFFFFFFF",
  "FFFFFFFFFFFFFFFFFFFFFFFFFFFFFFFF",
  "FFFFFFFFFFFFFFFFFFFFFFFFFFFFFFFF",
  "FFFFFFFFFFFFFFFFFFFFFFFFFFFFFFFF",
])

// Only x.
pub const blank_higher = written([
  "xxxxxxxxxxxxxxxxxxxxxxxxxxxxxxxx",
  "xxxxxxxxxxxxxxxxxxxxxxxxxxxxxxxx",
  "xxxxxxxxxxxxxxxxxxxxxxxxxxxxxxxx",
  "xxxxxxxxxxxxxxxxxxxxxxxxxxxxxxxx",
])

// The multiples of 16 from 32 to 112.
pub const six_sixteens = written([
  " 0p` 0p0`p`@P@P@P @PpP0P@ 0P0`@P",
  "0@0P` 0@pP `@0@ `P ` @PpP` `pP`@",
  "` @`@p@P@`P@` 0P@p0 0p0`p0pP0p p",
  " `0p` 0 p@p @pP P0`p 0`P`@0p 0p ",
])

// The multiples of 16 from 48 to 112.
pub const five_sixteens = written([
  "0P`@p@pP`0P@0`@`@`p`p@P`P0PpPp`p",
  "`0P0P`P0Pp0P@p`@`@P0@0p0p`0`p0p@",
  "p@p`0P0p`0`p`@p`@`p@0pP`P0`P0@0`",
  "0p@P@`P@P@P0@`0P0pP0@Pp@p@P@Pp@0",
])

// The multiples of 8 from 56 to 96.
pub const six_eights = written([
  "8@8H@H8H8`X@`XH8P@P`@`8P8`8H@HP8",
  "@P@P8@P@`@`XHPXPHXHPXPX@XH`@X`@H",
  "`@8`@8XHPX8`8@P8PHX8HX@X`@HP@X`P",
  "HXH8XP`X`H@8`8X@8`8P`PH`HXP8XHP`",
])

// Every third level, in runs of no regular length, as in the next two.
pub const uneven_from_40 = written([
  "^+++:LIIII[[4F+++4LLUUUU@IOOO1CC",
  "a444RX++++==(^(((I==LLLLR+444(OO",
  "7UUUCF....[[XR===aXX1111U7:::RUU",
  "[777F.FFFF..:.aaa@II@@@@(RXXX@::",
])

pub const uneven_from_43 = written([
  ".OOOU7::::CCUd444+..ddddRXLLL1XX",
  "C...:@UUUULLRC@@@O^^....1d===L[[",
  "4@@@+4aaaa@@L1[[[1FF7777U:777C++",
  "F444R[====++=daaaOLL^^^^7^+++7::",
])

pub const uneven_from_46 = written([
  "[1117@====UU=4@@@=ddRRRROU...1aa",
  "LgggUORRRR::[:^^^:UULLLL:IUUUO==",
  "C^^^4I@@@@dd1O:::IFF1111CFLLL.OO",
  "4LLL@=IIII^^7^@@@.==FFFF[dXXX@[[",
])

// Every third level, with the columns doubled.
pub const doubled_from_40 = written([
  "^^++::LLII[[44FF++44LLUU@@IIOO11",
  "aa44RRXX++==((^^((II==LLRR++44((",
  "77UUCCFF..[[XXRR==aaXX11UU77::RR",
  "[[77FF..FF..::..aa@@II@@((RRXX@@",
])

// A to Z, with the columns doubled.
pub const doubled_letters = written([
  "UUSSFFBBKKPPZZJJGGMMYYBBNNAANNLL",
  "OOCCUUHHDDCCIIHHRRGGJJAAWWIIHHXX",
  "GGEEWWIIPPJJTTFFOOAAFFQQLLDDVVTT",
  "LLMMBBKKSSQQRRXXDDZZKKEECCVVYYEE",
])

// A to P, with no gap. This and the next two have 8 rows.
pub const tall_sixteen = written([
  "IOPFBKJFJPHPGKEDGBGDGOPAGDEDACGH",
  "MBMLDNFNKNKHMHCPMDIFIPHCEBCFMKHA",
  "KEIKPDICLDLBHKDKCMLIOMNINKJIKAKM",
  "FLAGAFJFHLNGJGBHNOAJPIJOHPECFDEJ",
  "ECFJBIFMNEBHLEGPGMONBNDLEBMHEPHI",
  "JMCLDJOAOKOCBNOAKPEPIPKHADBCBJIL",
  "CLMGCHLHNONLCGFBGEODMBIEFNFAFAGO",
  "JOJEJEAMIBJPLPDAFGCMCLAILONOADKN",
])

// The levels of `six_bits`, with the columns doubled.
pub const tall_six_bits_doubled = written([
  "HHppxxppTThhLLxxddxx``hhHHLLHHPP",
  "DDhhttPPtt``@@LLxx``llPPhhPP``\\\\",
  "HHPPHHhh``XXTTppddllXXddXXddLLhh",
  "TTdd``xxPP``@@PPHHLLlltt@@xxttxx",
  "HHDDHHllHHttTT@@llxxXXdd\\\\llDDtt",
  "DD@@DDLLttLLPPhhDDhhdd\\\\TTDDhh\\\\",
  "LLDD@@\\\\hhxxLLllxxDD``DDHHPPttPP",
  "pp``pptt@@XXddTTllddhhTTppXX\\\\ll",
])

// The levels of `combed`, with the columns doubled.
pub const tall_combed_doubled = written([
  "JJNNKKMMHHEEHHMMKKBBKKBBDDBBGGDD",
  "AAEEDDNNMMJJMMDDHHGGBBMMHHDDAANN",
  "MMHHBBGGAAGGKKNNAANNAAKKDDAAGGEE",
  "KKJJDDHHDDJJBBJJNNGGKKJJKKNNKKAA",
  "GGKKNNJJMMKKMMHHJJKKEEKKEEJJHHBB",
  "HHNNMMBBJJMMKKMMKKGGKKNNMMNNGGNN",
  "MMGGBBEEBBGGMMGGNNKKGGJJGGAAMMGG",
  "GGKKEEBBEEBBJJBBEENNJJNNAAGGEEHH",
])
