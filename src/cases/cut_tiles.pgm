P5 148 36 255
PdLdL`PTDP\DpHXHhtL@d@lx`LH@TDxPPJRIDFBNTDTFHRTQTBPGHSGRPCQNJLNGPKRIMFBQLQHUMGFNDEBETEOISDCKBEIEPdLdL`PTDP\DpHXHhtL@d@lx`LH@TDxPHUKMLCVPGUISJPVPSVFGhtl\HL@LtxLlTL`plTdDtp@\@`LH`p\LNGNOLJRMNMAMDMQMLDBQKGDPLESBQCIRJTKFBMFUICIOEDEHEJLKCIQUQSBEKPNFhtl\HL@LtxLlTL`plTdDtp@\@`LH`p\LOEOROHFQPFTCMNJOHTPJLXL@dHPH\@\xLHx`xpDxLtxXL@DLP`dtPSASEKOIDONDNFCLOLEDAKTDHGLTRBAFGJRBUPMPTFTBMBHBOEDMNMNPCOLOLFRELXL@dHPH\@\xLHx`xpDxLtxXL@DLP`dtIDEVHETIDJDUQHEVUSVUdTd\PdhxHhD\PhDtHXPXHdh`HL`HDdp`SLBNMPKPQFCTOQJADQBMIGNLDIANQNQNICDOIRISNHNMJOEGUGSGKNTBTGPRIJTJdTd\PdhxHhD\PhDtHXPXHdh`HL`HDdp`JPLDECDTHCJHPVPQOTEOH`DP@X\dDxpL\`TD@ptDTLpXlHXL`H@TKAOKNLOKMIHQPODOIODLFNPKRBLTBMBKUNMGCDLDJCINLJQEHUJKOCFDRBLBEQMFH`DP@X\dDxpL\`TD@ptDTLpXlHXL`H@TSCTCQPIDGHDKLDQDPNJT`HtTPLXlXTdtldDd`HDp\pxDhXPlHxXlIPFAFPGSKRKSOGETASJQLPSRNSKBAGHMJFQISPSLDLGQMSTPTHQHEPOHLIPQNOHS`HtTPLXlXTdtldDd`HDp\pxDhXPlHxXlCHKSUGHINFNVKTNQEUKJl\L`TtLpLD\pTP\LhDpTDHDP@h@htTdhQBNFILTEHKMQLBKBQBRAIKMTQLHLICEOODFBOTMSOQESTGMGSTCTKJDFRJLSQSUTl\L`TtLpLD\pTP\LhDpTDHDP@h@htTdhKRHREJLDPMLMGIHDMPGI`H`DPxX\HtL`p`l`LhDhXDPDlD\@TxldCJRBFRPQBHDBTKRKCSBLMOCOSOGREQRMNFDCKODKLJHNMTHECHRELQLPELCIDGCG`H`DPxX\HtL`p`l`LhDhXDPDlD\@TxldHCQORMQURHRORFETNMFMdP\hd@xDXDXd@phP`ldtdH\H`ltTdTphOSCFAGFNSAICICHQPCECDJDTKTEFBCICIBINIQTHIDOECETSLODBPCPHJEJESESNdP\hd@xDXDXd@phP`ldtdH\H`ltTdTphQGJSQLCQVFUDPIPDVUCPt\xHxhTx\Xxpx`xp@HtHXtHLxdHh`@\xHLPLIEJHJKPFCICKQNLAONSPEFPNSIKARTEPCLBJNQFMPMKCJKQHNPGSHJMJIDPLt\xHxhTx\Xxpx`xp@HtHXtHLxdHh`@\xUVHMUNURUCKULUGSQVQRxd`plplh@hPHpH`Hx`d\`LPTH@P@PDHtIRDMLMEGHPOLEGKGSRBJIJIFMGETBMDFNHLTRQLOKMQJENTHPHNGBGHGTCDCDUEFxd`plplh@hPHpH`Hx`d\`LPTH@P@PDHtODPULEROGSIDELKTOLVSLlxXtlDxhltLTdTtXtT@\XtxXtlpTt`XFCPTMQCMPNMESERIDQFQABRNJNKRSBKRMUGKUMKSODJPFLQTMRJOTBORITHMRCNKLlxXtlDxhltLTdTtXtT@\XtxXtlpTt`XSNCRUPQERFLHIOEMSMGTh`dxTxt@xhx\D\th@T@LDpHDPHX`L@htILHQCDIJASCDIQMGKBSNCESTSHAKIOQGDLQHILCRDNBHPSUCHBPIDLBECRFJBKITh`dxTxt@xhx\D\th@T@LDpHDPHX`L@htIOMLJEJSEJOIMKFKMPHFDhLX@l@XL@tP`hHpP@H@LT`TtPDhdDtDRFLBHNCSNQBIDLENTHBFJPEPFLHJCNCHKTKRETDCHTCRDJOMRNFPMCMFMFRCROSODhLX@l@XL@tP`hHpP@H@LT`TtPDhdDtDDPEQPLIMTDNRTSLIFTEPxlT@DHLxHhpltHtLTPLtxPT`lp\LxLdXFTHQERSGEIEGHGDEPIKOBFDKDJQDLMQNTBTIUJQHPUPEKQHOEJNKLBKPRQKFKFCKxlT@DHLxHhpltHtLTPLtxPT`lp\LxLdXJIPJKPGCOKOCFTHRPLRGDxhdLlHPLxlhxtLpd@lL\plPh\ld`\lhLIDJKEASOAMRONOFHFGJAJFMSRIPBPAPORSKTUKLHFINORGRIEDQSPSGUSNDBPMIDxhdLlHPLxlhxtLpd@lL\plPh\ld`\lhQJLVORQNKRUGIVTLVHDV@DXDXdphpP@lXT\LthxpLlp@`PHhdDd\KDOEMASAPLSPIFMITATHDHQEFJHKDQCOUFKFBPMSQURSRQNDNUCDRUHSCLQGUNPJ@DXDXdphpP@lXT\LthxpLlp@`PHhdDd\RHKLUKHOIJVHEJOSLNUJd`H\Dp\xlXhHdXxtX\p@\htL@`ptHtHdTQEDBMGHMPETJASCKDITFTMGECBACKBDKHSQLGLCDMJILRUTOGRJFOSNOELDPBFEd`H\Dp\xlXhHdXxtX\p@\htL@`ptHtHdICLGSFSDNIFKVFDNIOTMxHDl\XL\H\l\TtPxtX`\Dt\tpx`PTXTDFGBRJDHDHGLDLNRFGPCHISQFQTQDMJKSGJUHMJOJLJDBPUFLULOMIHUQMJMGHENTxHDl\XL\H\l\TtPxtX`\Dt\tpx`PTXTDUFGSJOQLSNROHVRDSVRL\p`XT@TD@dTDXpTtTHhH@`X@XtxdPlP@PONDOJIBMORNJPCTLTFTSEATRPAGDEJNKRKUKGKOPGETUEIHMIRTUJGPNQLCGOSC\p`XT@TD@dTDXpTtTHhH@`X@XtxdPlP@SECTDTNILSFQJFPUDLTGpPphdpXpdhL\LPpPHhthHdPLhxHtx\pTDGEGAOCPCPDPTCFMJFBQEOCMGEGOIBAGPKCKFSBHEHMIRLDQDFOFQNLUQJCJQMNMpPphdpXpdhL\LPpPHhthHdPLhxHtx\pTKJGKQERNCEPGQSJKURDIXLPpLhpPDt\tht\L@tLTX\DTphPl`l`lKELJICORDRTLMLSBPTMJGRGOMIHMOHSDILFIUEDTPBHQJRGISTMUHEMTLGNUGKOPXLPpLhpPDt\tht\L@tLTX\DTphPl`l`lENUNGCQDQKHCLQTUTNCVh@lPd@LhPDXhHpxTplhLTDlXHpdTl@t`TNISHLRABGHTHTPSISCMEMRHJQSRANKPJIRCGUKBTSBTBQPUJSRGTHPBHPGKJGFLh@lPd@LhPDXhHpxTplhLTDlXHpdTl@t`TEFPDHLQMNGRCESIUJSDPXT@T\d\L\lx\`p`xXDTXtDxX`Xlhp\pEMNAOFCOMCJRKPAQOJBIABKIAHAOJKNEOEUIUFGNUGPGSCODUOSKGLBOCMCOBEBNPXT@T\d\L\lx\`p`xXDTXtDxX`Xlhp\pCQGJMJCJCIFJTNRPILRKXpXP@tLtDxpH`Lhl`d@l@\xXlpt\l\ltPTJILAOAKAFDITOTQGCNBKINLNLTPFAOHPDFEQTPGDBTKPMTNLDBQTFLFELDFCMFXpXP@tLtDxpH`Lhl`d@l@\xXlpt\l\ltVJVSCMGQDLKNKIGCRJVP@D@lxlTlT\@\T`XhDpPTXdXxd`dHTLD`LOQCERACQNLNFQKOMAPRKFDKNSOFODCFLRKCKDKSBMKNRMPHKGQGNRBNIDQCNHLR@D@lxlTlT\@\T`XhDpPTXdXxd`dHTLD`MSRFQUMHMFIGVNMGIPMI`lDpdpdPhThThdDPxD\PlHltxPTtxpLTMHMJGIHOHFNCHBHRDQJPQAOTQTCOPBJCQLQUJOIGDENSFLMPUDUOIEMBSFNHUBTS`lDpdpdPhThThdDPxD\PlHltxPTtxpLTDQUPRDRUIUPVHVUVEQFExX@DTtpLdH`h@xdlPLP@\dXPLtPxHhlpLMCAERLTCDSKRESDRHGSMQELTEJPECGTORODFEKBQOQUPFTBGMBJPCBCMKONEGMCxX@DTtpLdH`h@xdlPLP@\dXPLtPxHhlpUSHLPJPFPLIJRCMQSTSUl@XHphD@DPldh`xdlP`x`XlL\hH@h@\@GJAIRJSEDSGEGFQJCGSRIDNHEGHEPOBAINBJDPDRUFDKIESTFQFQKSILSRGPHKJSl@XHphD@DPldh`xdlP`x`XlL\hH@h@\@RGSGSTFEQULKTSRMOHLS\DHX\HPxt\`lPD`tdT@lTld`Pd\dThDTNBTETRHPHDJHTBFQKLRSKJISTRJMFBFJFDIDFLHQCRCQKRIGNOJODJRNQORFUTOT\DHX\HPxt\`lPD`tdT@lTld`Pd\dThDTQEOIOMGSCJCELPSURVRIXh`pXTDpDtDPXTXLtX`@d@ph`PxHdXdxMKEQIPAHQHSNCSBAJBTJERGJMAGHOFTGEGUIEBIHSHMPJQBCICNRFRUHUSQCSMUNXh`pXTDpDtDPXTXLtX`@d@ph`PxHdXdxFIHFKQKEMGSGMJMKIMLJPXP\HhH\HPdh@`lTxTLT@T`Pt`P\ldp@LSIORGPBCGAMKFGBNLRKRJHLJKFLHLJNSIOGRJBIHGDTFJLJCSRERIHNGBSNPSCUPXP\HhH\HPdh@`lTxTLT@T`Pt`P\ldp@GJVOTINFEFUFTFJPJRINSFPFLTRTUMKJLULSRPKIPLMDWMKEQNSKXJHJWXILILGMSJROMUGKLFKGVSEFWFIPKVGJWXTGOFMFMWVOPQTIGPIKSPFGWLXGORPRZLSKILZROGZKSPQTUHIJRYQVYXQN@XxLtLHdDL@hLhldlDHPPNSLGQNSVTIPRMRITHWHNJFIEOVLOTJWELGNHIEOXOIPILPTURXFMSQKSKWRMNMNNXNRGKPYNIVIHMXFRUMYUKHQWURFHNSNKOHTGNVPJNUVUWUXPKGSZPXYSJOUIYXLD@TXTXhxPlTHlH`HdLT\VQJHOVHIDQNIGJUQHWKSPEDFDEFIEUEUWFUJXRHSLFQVTVWVPQSLENEXWTQORKHPVMPWLMOTSJRTYJHLYKJQXFLTOIHKWPORIWMJTGUIRZTWOVNHMLMGQKMGNWGLQPJS@xLx\T\Xhp`pLptlXdxtJHGKGOTREDQDKMJVUFGDOGOVFHNMRWGWNJGMPIQHTEOHUKUGTUVHJQJEKNGTFROVQTYHXGQJLKUYJFIUOJSIVQNLRLSMHVSUXJWSXKQHTYVZVLHMHMONKIHRYMWJINLT\HPltxt\l@DPTPdT`DXP