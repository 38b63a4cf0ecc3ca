code,name,region
S1,Harbour,North
S2,Market,
S3,Station,East
