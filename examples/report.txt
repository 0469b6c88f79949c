Messages
  delivered   mtn  BANK -> 2348030000001
    1/2 delivered  sent.smpp@52 seq 2 id 1A2B
        receipt received.smpp@52 id 6699 stat DELIVRD err 000
    2/2 delivered  sent.smpp@225 seq 4 id 1A2C
        receipt received.smpp@215 id 6700 stat DELIVRD err 000
        receipt received.smpp@378 id 6700 stat ENROUTE err 000
  failed      mtn  BANK -> 2348030000002
    1/1 failed  sent.smpp@311 seq 5 id 1A2D
        receipt received.smpp@541 id 6701 stat UNDELIV err 001

Throttled attempts
  mtn  BANK -> 2348030000001  2/2  sent.smpp@123 seq 3  resubmitted

Unmatched receipts
  mtn  received.smpp@704 id 4242 stat DELIVRD err 000  fits no submission

2 messages: 1 delivered, 0 pending, 0 incomplete, 0 unresolved, 1 failed
