time,zone,position
2027-01-05 00:00,tomatoes,45
2027-01-05 00:00,peppers,45
2027-01-05 00:00,cucumbers,45
2027-01-05 00:00,seedlings,45
2027-01-05 00:03,tomatoes,45
2027-01-05 00:03,peppers,45
2027-01-05 00:03,cucumbers,45
2027-01-05 00:03,seedlings,45
2027-01-05 00:06,tomatoes,45
2027-01-05 00:06,peppers,45
2027-01-05 00:06,cucumbers,45
2027-01-05 00:06,seedlings,45
2027-01-05 00:09,tomatoes,45
2027-01-05 00:09,peppers,45
2027-01-05 00:09,cucumbers,45
2027-01-05 00:09,seedlings,45
2027-01-05 00:12,tomatoes,45
2027-01-05 00:12,peppers,45
2027-01-05 00:12,cucumbers,45
2027-01-05 00:12,seedlings,45
2027-01-05 00:15,tomatoes,45
2027-01-05 00:15,peppers,45
2027-01-05 00:15,cucumbers,45
2027-01-05 00:15,seedlings,45
2027-01-05 00:18,tomatoes,45
2027-01-05 00:18,peppers,45
2027-01-05 00:18,cucumbers,45
2027-01-05 00:18,seedlings,45
2027-01-05 00:21,tomatoes,45
2027-01-05 00:21,peppers,45
2027-01-05 00:21,cucumbers,45
2027-01-05 00:21,seedlings,45
2027-01-05 00:24,tomatoes,45
2027-01-05 00:24,peppers,45
2027-01-05 00:24,cucumbers,45
2027-01-05 00:24,seedlings,45
2027-01-05 00:27,tomatoes,45
2027-01-05 00:27,peppers,45
2027-01-05 00:27,cucumbers,45
2027-01-05 00:27,seedlings,45
2027-01-05 00:30,tomatoes,45
2027-01-05 00:30,peppers,45
2027-01-05 00:30,cucumbers,45
2027-01-05 00:30,seedlings,45
2027-01-05 00:33,tomatoes,45
2027-01-05 00:33,peppers,45
2027-01-05 00:33,cucumbers,45
2027-01-05 00:33,seedlings,45
2027-01-05 00:36,tomatoes,45
2027-01-05 00:36,peppers,45
2027-01-05 00:36,cucumbers,45
2027-01-05 00:36,seedlings,45
2027-01-05 00:39,tomatoes,45
2027-01-05 00:39,peppers,45
2027-01-05 00:39,cucumbers,45
2027-01-05 00:39,seedlings,45
2027-01-05 00:42,tomatoes,45
2027-01-05 00:42,peppers,45
2027-01-05 00:42,cucumbers,45
2027-01-05 00:42,seedlings,45
2027-01-05 00:45,tomatoes,45
2027-01-05 00:45,peppers,45
2027-01-05 00:45,cucumbers,45
2027-01-05 00:45,seedlings,45
2027-01-05 00:48,tomatoes,45
2027-01-05 00:48,peppers,45
2027-01-05 00:48,cucumbers,45
2027-01-05 00:48,seedlings,45
2027-01-05 00:51,tomatoes,45
2027-01-05 00:51,peppers,45
2027-01-05 00:51,cucumbers,45
2027-01-05 00:51,seedlings,45
2027-01-05 00:54,tomatoes,45
2027-01-05 00:54,peppers,45
2027-01-05 00:54,cucumbers,45
2027-01-05 00:54,seedlings,45
2027-01-05 00:57,tomatoes,45
2027-01-05 00:57,peppers,45
2027-01-05 00:57,cucumbers,45
2027-01-05 00:57,seedlings,45
2027-01-05 01:00,tomatoes,45
2027-01-05 01:00,peppers,45
2027-01-05 01:00,cucumbers,45
2027-01-05 01:00,seedlings,45
2027-01-05 01:03,tomatoes,45
2027-01-05 01:03,peppers,45
2027-01-05 01:03,cucumbers,45
2027-01-05 01:03,seedlings,45
2027-01-05 01:06,tomatoes,45
2027-01-05 01:06,peppers,45
2027-01-05 01:06,cucumbers,45
2027-01-05 01:06,seedlings,45
2027-01-05 01:09,tomatoes,45
2027-01-05 01:09,peppers,45
2027-01-05 01:09,cucumbers,45
2027-01-05 01:09,seedlings,45
2027-01-05 01:12,tomatoes,45
2027-01-05 01:12,peppers,45
2027-01-05 01:12,cucumbers,45
2027-01-05 01:12,seedlings,45
2027-01-05 01:15,tomatoes,45
2027-01-05 01:15,peppers,45
2027-01-05 01:15,cucumbers,45
2027-01-05 01:15,seedlings,45
2027-01-05 01:18,tomatoes,45
2027-01-05 01:18,peppers,45
2027-01-05 01:18,cucumbers,45
2027-01-05 01:18,seedlings,45
2027-01-05 01:21,tomatoes,45
2027-01-05 01:21,peppers,45
2027-01-05 01:21,cucumbers,45
2027-01-05 01:21,seedlings,45
2027-01-05 01:24,tomatoes,45
2027-01-05 01:24,peppers,45
2027-01-05 01:24,cucumbers,45
2027-01-05 01:24,seedlings,45
2027-01-05 01:27,tomatoes,45
2027-01-05 01:27,peppers,45
2027-01-05 01:27,cucumbers,45
2027-01-05 01:27,seedlings,45
2027-01-05 01:30,tomatoes,45
2027-01-05 01:30,peppers,45
2027-01-05 01:30,cucumbers,45
2027-01-05 01:30,seedlings,45
2027-01-05 01:33,tomatoes,45
2027-01-05 01:33,peppers,45
2027-01-05 01:33,cucumbers,45
2027-01-05 01:33,seedlings,45
2027-01-05 01:36,tomatoes,45
2027-01-05 01:36,peppers,45
2027-01-05 01:36,cucumbers,45
2027-01-05 01:36,seedlings,45
2027-01-05 01:39,tomatoes,45
2027-01-05 01:39,peppers,45
2027-01-05 01:39,cucumbers,45
2027-01-05 01:39,seedlings,45
2027-01-05 01:42,tomatoes,79
2027-01-05 01:42,peppers,45
2027-01-05 01:42,cucumbers,45
2027-01-05 01:42,seedlings,45
2027-01-05 01:45,tomatoes,79
2027-01-05 01:45,peppers,45
2027-01-05 01:45,cucumbers,45
2027-01-05 01:45,seedlings,45
2027-01-05 01:48,tomatoes,79
2027-01-05 01:48,peppers,45
2027-01-05 01:48,cucumbers,45
2027-01-05 01:48,seedlings,45
2027-01-05 01:51,tomatoes,79
2027-01-05 01:51,peppers,49
2027-01-05 01:51,cucumbers,45
2027-01-05 01:51,seedlings,45
2027-01-05 01:54,tomatoes,79
2027-01-05 01:54,peppers,56
2027-01-05 01:54,cucumbers,46
2027-01-05 01:54,seedlings,45
2027-01-05 01:57,tomatoes,79
2027-01-05 01:57,peppers,66
2027-01-05 01:57,cucumbers,49
2027-01-05 01:57,seedlings,45
2027-01-05 02:00,tomatoes,44
2027-01-05 02:00,peppers,75
2027-01-05 02:00,cucumbers,57
2027-01-05 02:00,seedlings,45
2027-01-05 02:03,tomatoes,9
2027-01-05 02:03,peppers,82
2027-01-05 02:03,cucumbers,67
2027-01-05 02:03,seedlings,45
2027-01-05 02:06,tomatoes,9
2027-01-05 02:06,peppers,87
2027-01-05 02:06,cucumbers,79
2027-01-05 02:06,seedlings,45
2027-01-05 02:09,tomatoes,9
2027-01-05 02:09,peppers,85
2027-01-05 02:09,cucumbers,92
2027-01-05 02:09,seedlings,45
2027-01-05 02:12,tomatoes,9
2027-01-05 02:12,peppers,69
2027-01-05 02:12,cucumbers,100
2027-01-05 02:12,seedlings,45
2027-01-05 02:15,tomatoes,9
2027-01-05 02:15,peppers,45
2027-01-05 02:15,cucumbers,100
2027-01-05 02:15,seedlings,45
2027-01-05 02:18,tomatoes,9
2027-01-05 02:18,peppers,26
2027-01-05 02:18,cucumbers,97
2027-01-05 02:18,seedlings,45
2027-01-05 02:21,tomatoes,9
2027-01-05 02:21,peppers,18
2027-01-05 02:21,cucumbers,70
2027-01-05 02:21,seedlings,45
2027-01-05 02:24,tomatoes,44
2027-01-05 02:24,peppers,20
2027-01-05 02:24,cucumbers,41
2027-01-05 02:24,seedlings,45
2027-01-05 02:27,tomatoes,78
2027-01-05 02:27,peppers,26
2027-01-05 02:27,cucumbers,21
2027-01-05 02:27,seedlings,45
2027-01-05 02:30,tomatoes,78
2027-01-05 02:30,peppers,31
2027-01-05 02:30,cucumbers,14
2027-01-05 02:30,seedlings,45
2027-01-05 02:33,tomatoes,78
2027-01-05 02:33,peppers,35
2027-01-05 02:33,cucumbers,16
2027-01-05 02:33,seedlings,45
2027-01-05 02:36,tomatoes,78
2027-01-05 02:36,peppers,41
2027-01-05 02:36,cucumbers,22
2027-01-05 02:36,seedlings,45
2027-01-05 02:39,tomatoes,78
2027-01-05 02:39,peppers,50
2027-01-05 02:39,cucumbers,28
2027-01-05 02:39,seedlings,45
2027-01-05 02:42,tomatoes,78
2027-01-05 02:42,peppers,60
2027-01-05 02:42,cucumbers,35
2027-01-05 02:42,seedlings,45
2027-01-05 02:45,tomatoes,78
2027-01-05 02:45,peppers,70
2027-01-05 02:45,cucumbers,44
2027-01-05 02:45,seedlings,45
2027-01-05 02:48,tomatoes,78
2027-01-05 02:48,peppers,79
2027-01-05 02:48,cucumbers,54
2027-01-05 02:48,seedlings,45
2027-01-05 02:51,tomatoes,43
2027-01-05 02:51,peppers,85
2027-01-05 02:51,cucumbers,66
2027-01-05 02:51,seedlings,45
2027-01-05 02:54,tomatoes,9
2027-01-05 02:54,peppers,88
2027-01-05 02:54,cucumbers,78
2027-01-05 02:54,seedlings,45
2027-01-05 02:57,tomatoes,9
2027-01-05 02:57,peppers,88
2027-01-05 02:57,cucumbers,90
2027-01-05 02:57,seedlings,45
2027-01-05 03:00,tomatoes,9
2027-01-05 03:00,peppers,77
2027-01-05 03:00,cucumbers,100
2027-01-05 03:00,seedlings,45
2027-01-05 03:03,tomatoes,9
2027-01-05 03:03,peppers,54
2027-01-05 03:03,cucumbers,100
2027-01-05 03:03,seedlings,45
2027-01-05 03:06,tomatoes,9
2027-01-05 03:06,peppers,32
2027-01-05 03:06,cucumbers,100
2027-01-05 03:06,seedlings,45
2027-01-05 03:09,tomatoes,9
2027-01-05 03:09,peppers,20
2027-01-05 03:09,cucumbers,83
2027-01-05 03:09,seedlings,45
2027-01-05 03:12,tomatoes,43
2027-01-05 03:12,peppers,19
2027-01-05 03:12,cucumbers,52
2027-01-05 03:12,seedlings,45
2027-01-05 03:15,tomatoes,43
2027-01-05 03:15,peppers,24
2027-01-05 03:15,cucumbers,27
2027-01-05 03:15,seedlings,45
2027-01-05 03:18,tomatoes,78
2027-01-05 03:18,peppers,29
2027-01-05 03:18,cucumbers,14
2027-01-05 03:18,seedlings,45
2027-01-05 03:21,tomatoes,78
2027-01-05 03:21,peppers,33
2027-01-05 03:21,cucumbers,14
2027-01-05 03:21,seedlings,45
2027-01-05 03:24,tomatoes,78
2027-01-05 03:24,peppers,38
2027-01-05 03:24,cucumbers,19
2027-01-05 03:24,seedlings,45
2027-01-05 03:27,tomatoes,78
2027-01-05 03:27,peppers,46
2027-01-05 03:27,cucumbers,26
2027-01-05 03:27,seedlings,45
2027-01-05 03:30,tomatoes,78
2027-01-05 03:30,peppers,57
2027-01-05 03:30,cucumbers,33
2027-01-05 03:30,seedlings,45
2027-01-05 03:33,tomatoes,78
2027-01-05 03:33,peppers,67
2027-01-05 03:33,cucumbers,41
2027-01-05 03:33,seedlings,45
2027-01-05 03:36,tomatoes,78
2027-01-05 03:36,peppers,76
2027-01-05 03:36,cucumbers,51
2027-01-05 03:36,seedlings,45
2027-01-05 03:39,tomatoes,44
2027-01-05 03:39,peppers,83
2027-01-05 03:39,cucumbers,62
2027-01-05 03:39,seedlings,45
2027-01-05 03:42,tomatoes,9
2027-01-05 03:42,peppers,87
2027-01-05 03:42,cucumbers,73
2027-01-05 03:42,seedlings,45
2027-01-05 03:45,tomatoes,9
2027-01-05 03:45,peppers,89
2027-01-05 03:45,cucumbers,85
2027-01-05 03:45,seedlings,45
2027-01-05 03:48,tomatoes,9
2027-01-05 03:48,peppers,82
2027-01-05 03:48,cucumbers,97
2027-01-05 03:48,seedlings,45
2027-01-05 03:51,tomatoes,9
2027-01-05 03:51,peppers,64
2027-01-05 03:51,cucumbers,100
2027-01-05 03:51,seedlings,45
2027-01-05 03:54,tomatoes,9
2027-01-05 03:54,peppers,40
2027-01-05 03:54,cucumbers,100
2027-01-05 03:54,seedlings,45
2027-01-05 03:57,tomatoes,9
2027-01-05 03:57,peppers,23
2027-01-05 03:57,cucumbers,93
2027-01-05 03:57,seedlings,45
2027-01-05 04:00,tomatoes,9
2027-01-05 04:00,peppers,18
2027-01-05 04:00,cucumbers,64
2027-01-05 04:00,seedlings,45
2027-01-05 04:03,tomatoes,44
2027-01-05 04:03,peppers,21
2027-01-05 04:03,cucumbers,35
2027-01-05 04:03,seedlings,45
2027-01-05 04:06,tomatoes,79
2027-01-05 04:06,peppers,27
2027-01-05 04:06,cucumbers,18
2027-01-05 04:06,seedlings,45
2027-01-05 04:09,tomatoes,79
2027-01-05 04:09,peppers,31
2027-01-05 04:09,cucumbers,13
2027-01-05 04:09,seedlings,45
2027-01-05 04:12,tomatoes,79
2027-01-05 04:12,peppers,36
2027-01-05 04:12,cucumbers,17
2027-01-05 04:12,seedlings,45
2027-01-05 04:15,tomatoes,79
2027-01-05 04:15,peppers,42
2027-01-05 04:15,cucumbers,23
2027-01-05 04:15,seedlings,45
2027-01-05 04:18,tomatoes,79
2027-01-05 04:18,peppers,52
2027-01-05 04:18,cucumbers,30
2027-01-05 04:18,seedlings,45
2027-01-05 04:21,tomatoes,79
2027-01-05 04:21,peppers,63
2027-01-05 04:21,cucumbers,37
2027-01-05 04:21,seedlings,45
2027-01-05 04:24,tomatoes,79
2027-01-05 04:24,peppers,73
2027-01-05 04:24,cucumbers,47
2027-01-05 04:24,seedlings,45
2027-01-05 04:27,tomatoes,44
2027-01-05 04:27,peppers,82
2027-01-05 04:27,cucumbers,57
2027-01-05 04:27,seedlings,45
2027-01-05 04:30,tomatoes,44
2027-01-05 04:30,peppers,87
2027-01-05 04:30,cucumbers,69
2027-01-05 04:30,seedlings,45
2027-01-05 04:33,tomatoes,8
2027-01-05 04:33,peppers,91
2027-01-05 04:33,cucumbers,82
2027-01-05 04:33,seedlings,45
2027-01-05 04:36,tomatoes,8
2027-01-05 04:36,peppers,87
2027-01-05 04:36,cucumbers,95
2027-01-05 04:36,seedlings,45
2027-01-05 04:39,tomatoes,8
2027-01-05 04:39,peppers,72
2027-01-05 04:39,cucumbers,100
2027-01-05 04:39,seedlings,45
2027-01-05 04:42,tomatoes,8
2027-01-05 04:42,peppers,47
2027-01-05 04:42,cucumbers,100
2027-01-05 04:42,seedlings,45
2027-01-05 04:45,tomatoes,8
2027-01-05 04:45,peppers,26
2027-01-05 04:45,cucumbers,100
2027-01-05 04:45,seedlings,45
2027-01-05 04:48,tomatoes,8
2027-01-05 04:48,peppers,18
2027-01-05 04:48,cucumbers,75
2027-01-05 04:48,seedlings,45
2027-01-05 04:51,tomatoes,46
2027-01-05 04:51,peppers,19
2027-01-05 04:51,cucumbers,44
2027-01-05 04:51,seedlings,45
2027-01-05 04:54,tomatoes,49
2027-01-05 04:54,peppers,25
2027-01-05 04:54,cucumbers,21
2027-01-05 04:54,seedlings,45
2027-01-05 04:57,tomatoes,50
2027-01-05 04:57,peppers,30
2027-01-05 04:57,cucumbers,12
2027-01-05 04:57,seedlings,45
2027-01-05 05:00,tomatoes,50
2027-01-05 05:00,peppers,35
2027-01-05 05:00,cucumbers,15
2027-01-05 05:00,seedlings,45
2027-01-05 05:03,tomatoes,50
2027-01-05 05:03,peppers,39
2027-01-05 05:03,cucumbers,21
2027-01-05 05:03,seedlings,45
2027-01-05 05:06,tomatoes,49
2027-01-05 05:06,peppers,44
2027-01-05 05:06,cucumbers,28
2027-01-05 05:06,seedlings,45
2027-01-05 05:09,tomatoes,48
2027-01-05 05:09,peppers,47
2027-01-05 05:09,cucumbers,34
2027-01-05 05:09,seedlings,45
2027-01-05 05:12,tomatoes,48
2027-01-05 05:12,peppers,49
2027-01-05 05:12,cucumbers,39
2027-01-05 05:12,seedlings,45
2027-01-05 05:15,tomatoes,47
2027-01-05 05:15,peppers,50
2027-01-05 05:15,cucumbers,43
2027-01-05 05:15,seedlings,45
2027-01-05 05:18,tomatoes,47
2027-01-05 05:18,peppers,49
2027-01-05 05:18,cucumbers,46
2027-01-05 05:18,seedlings,45
2027-01-05 05:21,tomatoes,46
2027-01-05 05:21,peppers,48
2027-01-05 05:21,cucumbers,47
2027-01-05 05:21,seedlings,45
2027-01-05 05:24,tomatoes,46
2027-01-05 05:24,peppers,47
2027-01-05 05:24,cucumbers,48
2027-01-05 05:24,seedlings,45
2027-01-05 05:27,tomatoes,46
2027-01-05 05:27,peppers,47
2027-01-05 05:27,cucumbers,49
2027-01-05 05:27,seedlings,45
2027-01-05 05:30,tomatoes,46
2027-01-05 05:30,peppers,46
2027-01-05 05:30,cucumbers,49
2027-01-05 05:30,seedlings,45
2027-01-05 05:33,tomatoes,45
2027-01-05 05:33,peppers,46
2027-01-05 05:33,cucumbers,48
2027-01-05 05:33,seedlings,45
2027-01-05 05:36,tomatoes,45
2027-01-05 05:36,peppers,45
2027-01-05 05:36,cucumbers,48
2027-01-05 05:36,seedlings,45
2027-01-05 05:39,tomatoes,45
2027-01-05 05:39,peppers,45
2027-01-05 05:39,cucumbers,47
2027-01-05 05:39,seedlings,45
2027-01-05 05:42,tomatoes,45
2027-01-05 05:42,peppers,45
2027-01-05 05:42,cucumbers,46
2027-01-05 05:42,seedlings,45
2027-01-05 05:45,tomatoes,45
2027-01-05 05:45,peppers,45
2027-01-05 05:45,cucumbers,46
2027-01-05 05:45,seedlings,45
2027-01-05 05:48,tomatoes,45
2027-01-05 05:48,peppers,45
2027-01-05 05:48,cucumbers,46
2027-01-05 05:48,seedlings,45
2027-01-05 05:51,tomatoes,45
2027-01-05 05:51,peppers,45
2027-01-05 05:51,cucumbers,46
2027-01-05 05:51,seedlings,45
2027-01-05 05:54,tomatoes,45
2027-01-05 05:54,peppers,45
2027-01-05 05:54,cucumbers,45
2027-01-05 05:54,seedlings,45
2027-01-05 05:57,tomatoes,45
2027-01-05 05:57,peppers,45
2027-01-05 05:57,cucumbers,45
2027-01-05 05:57,seedlings,45
2027-01-05 06:00,tomatoes,45
2027-01-05 06:00,peppers,45
2027-01-05 06:00,cucumbers,45
2027-01-05 06:00,seedlings,45
2027-01-05 06:03,tomatoes,48
2027-01-05 06:03,peppers,56
2027-01-05 06:03,cucumbers,54
2027-01-05 06:03,seedlings,50
2027-01-05 06:06,tomatoes,51
2027-01-05 06:06,peppers,64
2027-01-05 06:06,cucumbers,61
2027-01-05 06:06,seedlings,54
2027-01-05 06:09,tomatoes,54
2027-01-05 06:09,peppers,69
2027-01-05 06:09,cucumbers,66
2027-01-05 06:09,seedlings,57
2027-01-05 06:12,tomatoes,56
2027-01-05 06:12,peppers,71
2027-01-05 06:12,cucumbers,68
2027-01-05 06:12,seedlings,60
2027-01-05 06:15,tomatoes,59
2027-01-05 06:15,peppers,72
2027-01-05 06:15,cucumbers,69
2027-01-05 06:15,seedlings,63
2027-01-05 06:18,tomatoes,61
2027-01-05 06:18,peppers,74
2027-01-05 06:18,cucumbers,70
2027-01-05 06:18,seedlings,65
2027-01-05 06:21,tomatoes,61
2027-01-05 06:21,peppers,73
2027-01-05 06:21,cucumbers,69
2027-01-05 06:21,seedlings,65
2027-01-05 06:24,tomatoes,60
2027-01-05 06:24,peppers,66
2027-01-05 06:24,cucumbers,63
2027-01-05 06:24,seedlings,61
2027-01-05 06:27,tomatoes,59
2027-01-05 06:27,peppers,63
2027-01-05 06:27,cucumbers,61
2027-01-05 06:27,seedlings,59
2027-01-05 06:30,tomatoes,57
2027-01-05 06:30,peppers,62
2027-01-05 06:30,cucumbers,61
2027-01-05 06:30,seedlings,56
2027-01-05 06:33,tomatoes,56
2027-01-05 06:33,peppers,64
2027-01-05 06:33,cucumbers,64
2027-01-05 06:33,seedlings,55
2027-01-05 06:36,tomatoes,55
2027-01-05 06:36,peppers,65
2027-01-05 06:36,cucumbers,68
2027-01-05 06:36,seedlings,54
2027-01-05 06:39,tomatoes,55
2027-01-05 06:39,peppers,66
2027-01-05 06:39,cucumbers,71
2027-01-05 06:39,seedlings,53
2027-01-05 06:42,tomatoes,54
2027-01-05 06:42,peppers,66
2027-01-05 06:42,cucumbers,74
2027-01-05 06:42,seedlings,53
2027-01-05 06:45,tomatoes,54
2027-01-05 06:45,peppers,64
2027-01-05 06:45,cucumbers,76
2027-01-05 06:45,seedlings,52
2027-01-05 06:48,tomatoes,53
2027-01-05 06:48,peppers,63
2027-01-05 06:48,cucumbers,76
2027-01-05 06:48,seedlings,52
2027-01-05 06:51,tomatoes,53
2027-01-05 06:51,peppers,62
2027-01-05 06:51,cucumbers,75
2027-01-05 06:51,seedlings,52
2027-01-05 06:54,tomatoes,53
2027-01-05 06:54,peppers,61
2027-01-05 06:54,cucumbers,74
2027-01-05 06:54,seedlings,52
2027-01-05 06:57,tomatoes,53
2027-01-05 06:57,peppers,60
2027-01-05 06:57,cucumbers,71
2027-01-05 06:57,seedlings,52
2027-01-05 07:00,tomatoes,53
2027-01-05 07:00,peppers,59
2027-01-05 07:00,cucumbers,69
2027-01-05 07:00,seedlings,52
