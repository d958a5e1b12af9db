time,zone,minutes
06:00,,45
18:00,,45
