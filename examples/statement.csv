sender,recipient,carrier,status,segments,accepted,attempts,done,reason
BANK,2348030000001,mtn,delivered,2,2,3,2027-01-07 12:01,
BANK,2348030000002,mtn,failed,1,1,1,,UNDELIV 001
