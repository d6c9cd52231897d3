// The tiles in the owner's cases. Each is 32 by 4 samples, written as ASCII.
pub type Swatch =
  | sixteen         // A to P, with no gap.
  | combed          // A to N, without C, F, I and L.
  | fourteen        // A to N, with no gap.
  | eleven          // A to K, with no gap.
  | gap_of_15       // Three small gaps, and one from H to X.
  | gap_of_16       // Three small gaps, and a run from H to Y that is too long.
  | j_on_7          // Three gaps, and J on too few pixels to end a fourth.
  | j_on_8          // Four gaps, the last of which ends at J.
  | stray_i         // The same levels, but one pixel has I.
  | slope           // A to N in steps of one, which is flat.
  | combed_higher   // J to W, without L, O, R and U.
  | sixteen_higher  // d to s, with no gap.
  | combed_rows_doubled
  | combed_columns_doubled
  | seven_bits        // The even levels from @ to X.
  | green_comb        // A to T, without every third level from C.
  | other_green_comb  // A to S, without every third level from E.
  | blue_full         // a to p, with no gap.
  | blue_comb         // Every third level from b, and a and p.
  | opaque_alpha
  | varied_alpha
  | odd_from_33     // The odd levels from 33 to 63.
  | odd_from_41     // The odd levels from 41 to 71.
  | clipped_to_31   // 0, and the odd levels up to 31.
  | clipped_to_27   // 0, and the odd levels up to 27.
  | clipped_with_2  // 0, the odd levels up to 31, and 2.
  | eights_from_32  // Four multiples of 8, which are too few to tell.
  | eights_from_40
  | eights_from_48
  | eights_from_56
  | five_eights     // 64 to 96, which is enough.
  | twenty_from_60  // Twenty levels in a row.
  | twenty_from_70
  | blank
  | six_sixteens   // The multiples of 16 from 32 to 112.
  | five_sixteens  // The same, from 48.
  | six_eights     // The multiples of 8 from 56 to 96.
  | twenty_from_62
  | uneven_from_40  // Every third level, in runs of no regular length.
  | uneven_from_43
  | uneven_from_46
  | doubled_from_40  // Every third level, with the columns doubled.

// Returns the pixels of a picture that's one row of tiles, given each channel's.
pub fn pixels(channels: [List<Swatch>]) -> Text {
  var text = ""
  for y in 0..4 {
    for x in 0..32 * channels[0].size {
      for row in channels {
        text.push(rows(row[x / 32])[y][x % 32] - written_zero(row[x / 32]))
      }
    }
  }

  text
}

// The darkest levels aren't printable, so tiles that have them are written with @ for 0.
fn written_zero(swatch: Swatch) -> u8 {
  if swatch is :clipped_to_31 | :clipped_to_27 | :clipped_with_2 { '@' } else { 0 }
}

fn rows(swatch: Swatch) -> [Str; 4] {
  match swatch {
    :sixteen => [
      "FPIEICADCMDHECEJFEMBOHDKOMLNJLDN",
      "BKOIPDJMNCNBCOKPLNJNCNOEJEGIPMOF",
      "ABIAGFGFDPBMJBGHGFDHOAKAPCLKIKAL",
      "IACIHGDEPAPHLHBKLBGJGOENLFKHMJFM",
    ]
    :combed => [
      "GMHJMNMGAJGEMDNJGDEGMBEBDBMHKEAN",
      "ABKGDHEJNDBHDBDEAGAMBDBEBHAKHKNA",
      "HDANAGKEHENEJEJNHNGBMJNJMAGMAHKJ",
      "DHKJNJHKMHBDGJEBNKMKGKDKAJAKEBGD",
    ]
    :fourteen => [
      "EJHDGEMAEKJABKBGACKFJBGBJGAJKFCH",
      "LCENFKFBINDEMBHMHLDGHMHDIDNFIBLD",
      "AKFJEHILBENINKNALCLFNGMHBCMCALEM",
      "JFMCIDGALGIJBNIJIHMECKNAGFALDKDC",
    ]
    :eleven => [
      "CFAGFHEIABAJCFCICEFGAKGHEDFDCDCB",
      "JGIJGEHJGFBAGDEDHDHFEAKCIBDFKBAK",
      "CKJFHFAKFKGJKHAEGBEBJEAJCDEDHKHB",
      "BHICEBIAHDIDBCIJEKAGKJGIDJIFICBG",
    ]
    :gap_of_15 => [
      "DXBABHAFBABABXDXAHAFDXADBDFDFHXD",
      "BDFBDFDAFHFDFBXBDBDHXDHXFADXDBHF",
      "HXAFHBHDHFHAHAFXBFAXFXFBXFXHXAXD",
      "BHBHAHFBFXABDXAHXDBABAHAFHDAHXBA",
    ]
    :gap_of_16 => [
      "FYFYHFHDABFYFHBFABFDFDFYABFDAHFH",
      "HBHDYDYAYAYBDADYDFBYHAHDHDHBFBHF",
      "BHBFDBADABADYBYBYDFDFHBHDYDFAHYA",
      "YFYBADFAYHBABHAYDFABDAHAHAHBYBAY",
    ]
    :j_on_7 => [
      "BHFHBHFHFHDBADFADBDJHJHDBDHBABAD",
      "HADADADAHFHAHBHBFABDBDAHABDAFAFA",
      "AHABHBFBABFDFAFDBDFJDJDFHDFHJDAH",
      "BFBFAFAHBJBFDBDAJHDFAFHBFHBFHFDA",
    ]
    :j_on_8 => [
      "DFDFHFDHFHDHFBADAFHDAFDADABAJHFB",
      "HBHDJAFAHAHJDHDHDHBABHFJFBFBFBHF",
      "FHBJABAHBHBFAJHBFADBADAFHJBFBADJ",
      "BADBDHDFDFDBDBDABHADBFDAFHAHAFAB",
    ]
    :stray_i => [
      "BHAHJHJHBABFADABJBJFJFABAHBJBADJ",
      "DFDFDJDADHDBDJDAFABDBJBADAFAFHBH",
      "JAHAHFHFHBJDBDJBAFDBJHDHBFDFHJAB",
      "AJFJAJBHAHFHFAFDJHFDHFABHJFDIDFJ",
    ]
    :slope => [
      "NMLKJIHGFEDCBABCDEFGHIJKLMNMLKJI",
      "MLKJIHGFEDCBABCDEFGHIJKLMNMLKJIH",
      "LKJIHGFEDCBABCDEFGHIJKLMNMLKJIHG",
      "KJIHGFEDCBABCDEFGHIJKLMNMLKJIHGF",
    ]
    :combed_higher => [
      "VJVMVNJSJMTWPVKSMVTMSNVSMSMQJVWK",
      "PMWVSJQJMSVQKSQKQKSKVPMJSTQWVTNW",
      "NPNPNMWKVWNWNPNWPQKPSTPMWNTQTJSQ",
      "WKQTSKTWTPMPTJTJMJPJQNKNQPNTKQJK",
    ]
    :sixteen_higher => [
      "gdfqgngjrkpjoqordiehfqjohfemjrgn",
      "qmorifnfgjdprmlirqkdghshgoiqdlip",
      "hfkdhepqlnlsehemjopknqhisnpnfolm",
      "mkisejlremsmnfjidpklgdprlksoseks",
    ]
    :combed_rows_doubled => [
      "AJMDAGBEAKJKMKGKJEJMJMKDBHDNDBEH",
      "AJMDAGBEAKJKMKGKJEJMJMKDBHDNDBEH",
      "NMGNHADGNANAGHDHEJDGMKNBABEHBEBE",
      "NMGNHADGNANAGHDHEJDGMKNBABEHBEBE",
    ]
    :combed_columns_doubled => [
      "KKBBMMGGBBNNAAMMAADDBBDDAANNDDEE",
      "GGNNBBEEAABBEEJJDDNNKKAAKKEEBBHH",
      "JJMMJJMMBBDDNNKKMMEEJJHHAAGGKKNN",
      "HHGGKKDDJJMMDDJJGGHHEEGGEEHHAAHH",
    ]
    :seven_bits => [
      "PLPJTLBF@PHJF@BPRBNPXTBVTVH@NXDX",
      "FDXBPVN@FHPFTLFDTNLRBNLRLRDTXR@R",
      "NLRXBNBRJDHDHJRJF@BL@F@FDHPHVJDP",
      "DTVTJTHDRVL@VHXN@BVJLTJNXFNVHXPJ",
    ]
    :green_comb => [
      "TEPAEBHSKAPQNQJBKGMGABNSKESMQDAK",
      "ATADJSNTMNQBMHGJBPQMQDQPBNTDMEJA",
      "KEGJSNHMJPJMTEQPDJPNGSMQGTNBDHGE",
      "HGKHJHKDSAPKDABEBDNGETHTSPBKSATH",
    ]
    :other_green_comb => [
      "SFJCFSFJIJGLCJABARGFGLDLSPBMFAML",
      "PBADCJCFOMPAIMDPRJCBCRFCDODGCBRP",
      "JPOSOLGLPOROAILDMBJDGBDISIRSRGFG",
      "FMPCSIOBMAOBSLSGRMRIADALIMIPBJOA",
    ]
    :blue_full => [
      "mkpiohoekeaoiplcmgjckaegnbehohfp",
      "icfgfbdhdjcjlgklpjehikanakmihnaf",
      "mjejofbabhfiaclnfmgmdmponigdpbnc",
      "depgbdkckcjdljemnbignofldpolblha",
    ]
    :blue_comb => [
      "kbnbhebphnhbpkenbhpebepkekbnabak",
      "bnanepnbnekaeaphnaeaeahpnekbpaba",
      "khkhahananebahnphekhbepehbepnpap",
      "behknkpabkpenakbkhbkhknpnkhaphpa",
    ]
    :opaque_alpha => [
      "~~~~~~~~~~~~~~~~~~~~~~~~~~~~~~~~",
      "~~~~~~~~~~~~~~~~~~~~~~~~~~~~~~~~",
      "~~~~~~~~~~~~~~~~~~~~~~~~~~~~~~~~",
      "~~~~~~~~~~~~~~~~~~~~~~~~~~~~~~~~",
    ]
    :varied_alpha => [
      "/-,+.-(.,1/,)0(1.(,*.(0)+)()*)*,",
      "0*+.01)+(+,+01,-/,/1+0+0.-*-/0-.",
      ").,*/(1(/).*+/)/.+(/-+*)1,-+(,1(",
      "+1)()-0.)-(/0-*-*,*10*,-/101*./.",
    ]
    :odd_from_33 => [
      "=);!+?=3;';%)/%/-/'/91+=5'-?1/!%",
      "#7+'!=5=5759')13+%#3+;59%?)9'7'7",
      "3-%-)+#-!3/3+391%;/;)?;)91+!9#3#",
      "/=1?=!-!5;!7#7#7?7-=#-?%?)15159'",
    ]
    :odd_from_41 => [
      "A7;7-9?+?1/5)AEG5+;7G=5+?=91;+;-",
      ")A1/;3EA5/+=G5A1-5-E)3)?G?1;9C=E",
      "7571G/G3C=CGC-9ECA/-=EC/A+?1=1+-",
      "539+7E9);3G3/3EA?-7C7;=)C)9/)?93",
    ]
    :clipped_to_31 => [
      "QCUQC_E[@]E@I@IM@ICWQM]QGAK@G@I[",
      "I@K@S@SQIYAMAKMOEO@M[SI@SGE_EGC@",
      "Y_YGAQES@UCOMSU[AWOKU@WKC_K]@WAO",
      "S[G@]AQWG[UWY]COY@_W]UKE@U@OY@_M",
    ]
    :clipped_to_27 => [
      "ES@S@GW@[@S@YCO@MQW@KE@QWOAUWAIA",
      "U[Q@M@IU@Q@M@MSWGMYEYSYUKUIQY[GC",
      "GISUKA@O[@K@A@C@Q@C@W@K@Y@[OC@IY",
      "@G[GO@AKQEME@SEU@IK[@WGA@OMCICEO",
    ]
    :clipped_with_2 => [
      "SEK[Q[B[]QWGACEUIWSOS[ACW@O@KU[Y",
      "UGIOGMA@Y]@CG@OSO@YSIS@KMWYO@_CU",
      "]E]G@C@M@KAU]E@K@W_O@_KY@M_GSAYE",
      "Q@IAIUMKQG@_EQCQ[MIEI@_@CW@Q]MAU",
    ]
    :eights_from_32 => [
      "0 0 ( ( ( 0 8 0 (8(080(0 0 8 0 (",
      " ( 08080 (80 8(8 (8( 8 8080 8(80",
      "(08(08(808(8(08(0 08(0(0(0 0 8(8",
      "8( 0( 8( (8 8( 8(8( 8(0 0 080 0(",
    ]
    :eights_from_40 => [
      "@(8(0(8(08@0@0@080(0(@(@(0(@0@8(",
      "(@0@8@08@(8@8@8@08@(0(@80@0(@0(0",
      "8080(8@080(8@80(@0808@(@(0(8(@08",
      "@808@08@080(0(808(@8(8@(8(@(@(8(",
    ]
    :eights_from_48 => [
      "0@0H0H0H8@8@H@08@8@8H8H08H@08@80",
      "@0H@H@H0H0@080H@8080@H0H0@0H08@8",
      "8@0H@0@H0H0@0@80H8H8H8H8@8H8@0H@",
      "08H08@808@H0@80H@H@08H8@8H8@8H@H",
    ]
    :eights_from_56 => [
      "@H@8H8P8@P8PH@8P8P@P8HP@P@H8HPHP",
      "H@8@8P8PH@PHP8@H@8H8P8HPH8@H@HPH",
      "P8H8@H@8@8@8@PH@PHP@8P8@P@P8P8@8",
      "@H@HP8H@H@H@8H8P8P8P@HPH8H@P@HPH",
    ]
    :five_eights => [
      "HXP`@`@`P@P@HXH`H`P`XPX@P@`@`@H`",
      "@H@XHXPX`PXP@H`H@H`X`XPXHPXPX`P@",
      "`PH@P`X@H`P`P@H`HXH`HPHPX`PXP@HP",
      "@H`X`@HXPHXH@X@P@`@H`X@XHX@PXP@H",
    ]
    :twenty_from_60 => [
      "L@C>MNBKHE<IFHLCOLHBI@DKGMGJD?@C",
      "<GJDG=AM=MNJN=A>JBAE<NO=EI><NLC<",
      "CDL>BK@>F>L@BDOADKF?=G=?IEIF>FE?",
      "?A@JOFCIHABEGA?<@COHK?NMJMBK<OH=",
    ]
    :twenty_from_70 => [
      "KVGJWXTGOFMFMWVOPQTIGPIKSPFGWLXG",
      "NXNRGKPYNIVIHMXFRUMYUKHQWURFHNSN",
      "VMPWLMOTSJRTYJHLYKJQXFLTOIHKWPOR",
      "QTYHXGQJLKUYJFIUOJSIVQNLRLSMHVSU",
    ]
    :blank => [
      "FFFFFFFFFFFFFFFFFFFFFFFFFFFFFFFF",
      "FFFFFFFFFFFFFFFFFFFFFFFFFFFFFFFF",
      "FFFFFFFFFFFFFFFFFFFFFFFFFFFFFFFF",
      "FFFFFFFFFFFFFFFFFFFFFFFFFFFFFFFF",
    ]
    :six_sixteens => [
      " 0p` 0p0`p`@P@P@P @PpP0P@ 0P0`@P",
      "0@0P` 0@pP `@0@ `P ` @PpP` `pP`@",
      "` @`@p@P@`P@` 0P@p0 0p0`p0pP0p p",
      " `0p` 0 p@p @pP P0`p 0`P`@0p 0p ",
    ]
    :five_sixteens => [
      "0P`@p@pP`0P@0`@`@`p`p@P`P0PpPp`p",
      "`0P0P`P0Pp0P@p`@`@P0@0p0p`0`p0p@",
      "p@p`0P0p`0`p`@p`@`p@0pP`P0`P0@0`",
      "0p@P@`P@P@P0@`0P0pP0@Pp@p@P@Pp@0",
    ]
    :six_eights => [
      "8@8H@H8H8`X@`XH8P@P`@`8P8`8H@HP8",
      "@P@P8@P@`@`XHPXPHXHPXPX@XH`@X`@H",
      "`@8`@8XHPX8`8@P8PHX8HX@X`@HP@X`P",
      "HXH8XP`X`H@8`8X@8`8P`PH`HXP8XHP`",
    ]
    :twenty_from_62 => [
      "IQDHLE>Q@G@M?JIJFLFLDM>MJONBEBQG",
      "PCFPEDFK>J>KFLPIMCAONE@O?KMQIGPN",
      "KHDLGJONOQBAENA>PMHI?FEHA?O@?DBA",
      "QLP?H>AEACDCBC?NKB@H>IJG@G@BCKCD",
    ]
    :uneven_from_40 => [
      "^+++:LIIII[[4F+++4LLUUUU@IOOO1CC",
      "a444RX++++==(^(((I==LLLLR+444(OO",
      "7UUUCF....[[XR===aXX1111U7:::RUU",
      "[777F.FFFF..:.aaa@II@@@@(RXXX@::",
    ]
    :uneven_from_43 => [
      ".OOOU7::::CCUd444+..ddddRXLLL1XX",
      "C...:@UUUULLRC@@@O^^....1d===L[[",
      "4@@@+4aaaa@@L1[[[1FF7777U:777C++",
      "F444R[====++=daaaOLL^^^^7^+++7::",
    ]
    :uneven_from_46 => [
      "[1117@====UU=4@@@=ddRRRROU...1aa",
      "LgggUORRRR::[:^^^:UULLLL:IUUUO==",
      "C^^^4I@@@@dd1O:::IFF1111CFLLL.OO",
      "4LLL@=IIII^^7^@@@.==FFFF[dXXX@[[",
    ]
    :doubled_from_40 => [
      "^^++::LLII[[44FF++44LLUU@@IIOO11",
      "aa44RRXX++==((^^((II==LLRR++44((",
      "77UUCCFF..[[XXRR==aaXX11UU77::RR",
      "[[77FF..FF..::..aa@@II@@((RRXX@@",
    ]
  }
}
