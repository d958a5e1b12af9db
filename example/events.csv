time,zone,device,action
2027-01-05 01:32,tomatoes,vent,opened
2027-01-05 01:44,tomatoes,vent,closed
2027-01-05 04:00,seedlings,lamp,on
