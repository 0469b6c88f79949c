customer,texts,delivered,pending,incomplete,unresolved,failed,unsent,accepted
acme,2,1,0,0,0,1,0,3
idle,0,0,0,0,0,0,0,0
