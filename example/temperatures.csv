time,zone,celsius
2027-01-05 00:00,tomatoes,17.0
2027-01-05 00:00,peppers,17.1
2027-01-05 00:00,cucumbers,17.0
2027-01-05 00:00,seedlings,17.0
2027-01-05 00:03,tomatoes,17.0
2027-01-05 00:03,peppers,17.0
2027-01-05 00:03,cucumbers,17.1
2027-01-05 00:03,seedlings,17.0
2027-01-05 00:06,tomatoes,17.0
2027-01-05 00:06,peppers,17.0
2027-01-05 00:06,cucumbers,17.0
2027-01-05 00:06,seedlings,17.0
2027-01-05 00:09,tomatoes,17.0
2027-01-05 00:09,peppers,17.0
2027-01-05 00:09,cucumbers,17.0
2027-01-05 00:09,seedlings,17.0
2027-01-05 00:12,tomatoes,16.9
2027-01-05 00:12,peppers,16.9
2027-01-05 00:12,cucumbers,16.9
2027-01-05 00:12,seedlings,17.0
2027-01-05 00:15,tomatoes,17.0
2027-01-05 00:15,peppers,17.0
2027-01-05 00:15,cucumbers,17.0
2027-01-05 00:15,seedlings,16.9
2027-01-05 00:18,tomatoes,17.0
2027-01-05 00:18,peppers,17.0
2027-01-05 00:18,cucumbers,17.0
2027-01-05 00:18,seedlings,17.0
2027-01-05 00:21,tomatoes,17.0
2027-01-05 00:21,peppers,16.9
2027-01-05 00:21,cucumbers,17.0
2027-01-05 00:21,seedlings,16.9
2027-01-05 00:24,tomatoes,16.9
2027-01-05 00:24,peppers,17.0
2027-01-05 00:24,cucumbers,16.9
2027-01-05 00:24,seedlings,17.0
2027-01-05 00:27,tomatoes,17.0
2027-01-05 00:27,peppers,17.0
2027-01-05 00:27,cucumbers,17.0
2027-01-05 00:27,seedlings,17.0
2027-01-05 00:30,tomatoes,17.0
2027-01-05 00:30,peppers,17.0
2027-01-05 00:30,cucumbers,17.0
2027-01-05 00:30,seedlings,17.0
2027-01-05 00:33,tomatoes,17.0
2027-01-05 00:33,peppers,17.0
2027-01-05 00:33,cucumbers,17.0
2027-01-05 00:33,seedlings,17.0
2027-01-05 00:36,tomatoes,16.9
2027-01-05 00:36,peppers,17.0
2027-01-05 00:36,cucumbers,17.0
2027-01-05 00:36,seedlings,16.9
2027-01-05 00:39,tomatoes,17.1
2027-01-05 00:39,peppers,16.9
2027-01-05 00:39,cucumbers,17.0
2027-01-05 00:39,seedlings,17.0
2027-01-05 00:42,tomatoes,17.1
2027-01-05 00:42,peppers,16.9
2027-01-05 00:42,cucumbers,17.0
2027-01-05 00:42,seedlings,17.0
2027-01-05 00:45,tomatoes,17.0
2027-01-05 00:45,peppers,17.0
2027-01-05 00:45,cucumbers,17.0
2027-01-05 00:45,seedlings,17.0
2027-01-05 00:48,tomatoes,17.0
2027-01-05 00:48,peppers,17.0
2027-01-05 00:48,cucumbers,17.1
2027-01-05 00:48,seedlings,16.9
2027-01-05 00:51,tomatoes,17.1
2027-01-05 00:51,peppers,17.0
2027-01-05 00:51,cucumbers,17.0
2027-01-05 00:51,seedlings,17.0
2027-01-05 00:54,tomatoes,17.0
2027-01-05 00:54,peppers,17.1
2027-01-05 00:54,cucumbers,17.0
2027-01-05 00:54,seedlings,17.0
2027-01-05 00:57,tomatoes,17.0
2027-01-05 00:57,peppers,17.0
2027-01-05 00:57,cucumbers,17.0
2027-01-05 00:57,seedlings,17.0
2027-01-05 01:00,tomatoes,17.1
2027-01-05 01:00,peppers,16.9
2027-01-05 01:00,cucumbers,16.9
2027-01-05 01:00,seedlings,17.0
2027-01-05 01:03,tomatoes,17.0
2027-01-05 01:03,peppers,17.0
2027-01-05 01:03,cucumbers,17.0
2027-01-05 01:03,seedlings,17.0
2027-01-05 01:06,tomatoes,17.0
2027-01-05 01:06,peppers,17.0
2027-01-05 01:06,cucumbers,17.0
2027-01-05 01:06,seedlings,17.0
2027-01-05 01:09,tomatoes,17.1
2027-01-05 01:09,peppers,17.0
2027-01-05 01:09,cucumbers,17.0
2027-01-05 01:09,seedlings,17.1
2027-01-05 01:12,tomatoes,17.0
2027-01-05 01:12,peppers,17.0
2027-01-05 01:12,cucumbers,17.0
2027-01-05 01:12,seedlings,17.0
2027-01-05 01:15,tomatoes,17.0
2027-01-05 01:15,peppers,17.0
2027-01-05 01:15,cucumbers,16.9
2027-01-05 01:15,seedlings,17.0
2027-01-05 01:18,tomatoes,17.0
2027-01-05 01:18,peppers,17.0
2027-01-05 01:18,cucumbers,16.9
2027-01-05 01:18,seedlings,17.0
2027-01-05 01:21,tomatoes,17.0
2027-01-05 01:21,peppers,17.0
2027-01-05 01:21,cucumbers,17.0
2027-01-05 01:21,seedlings,17.0
2027-01-05 01:24,tomatoes,17.0
2027-01-05 01:24,peppers,17.0
2027-01-05 01:24,cucumbers,17.0
2027-01-05 01:24,seedlings,17.0
2027-01-05 01:27,tomatoes,17.1
2027-01-05 01:27,peppers,17.0
2027-01-05 01:27,cucumbers,17.0
2027-01-05 01:27,seedlings,17.0
2027-01-05 01:30,tomatoes,17.0
2027-01-05 01:30,peppers,17.0
2027-01-05 01:30,cucumbers,17.0
2027-01-05 01:30,seedlings,17.0
2027-01-05 01:33,tomatoes,16.8
2027-01-05 01:33,peppers,16.9
2027-01-05 01:33,cucumbers,17.0
2027-01-05 01:33,seedlings,17.0
2027-01-05 01:36,tomatoes,16.3
2027-01-05 01:36,peppers,16.9
2027-01-05 01:36,cucumbers,17.0
2027-01-05 01:36,seedlings,17.0
2027-01-05 01:39,tomatoes,15.8
2027-01-05 01:39,peppers,17.0
2027-01-05 01:39,cucumbers,17.0
2027-01-05 01:39,seedlings,17.0
2027-01-05 01:42,tomatoes,15.5
2027-01-05 01:42,peppers,17.0
2027-01-05 01:42,cucumbers,17.0
2027-01-05 01:42,seedlings,17.0
2027-01-05 01:45,tomatoes,15.8
2027-01-05 01:45,peppers,17.0
2027-01-05 01:45,cucumbers,16.9
2027-01-05 01:45,seedlings,17.0
2027-01-05 01:48,tomatoes,16.5
2027-01-05 01:48,peppers,17.0
2027-01-05 01:48,cucumbers,17.0
2027-01-05 01:48,seedlings,17.0
2027-01-05 01:51,tomatoes,17.3
2027-01-05 01:51,peppers,16.9
2027-01-05 01:51,cucumbers,17.0
2027-01-05 01:51,seedlings,17.0
2027-01-05 01:54,tomatoes,18.0
2027-01-05 01:54,peppers,16.7
2027-01-05 01:54,cucumbers,17.0
2027-01-05 01:54,seedlings,17.0
2027-01-05 01:57,tomatoes,18.7
2027-01-05 01:57,peppers,16.4
2027-01-05 01:57,cucumbers,16.8
2027-01-05 01:57,seedlings,17.0
2027-01-05 02:00,tomatoes,19.3
2027-01-05 02:00,peppers,16.1
2027-01-05 02:00,cucumbers,16.5
2027-01-05 02:00,seedlings,17.0
2027-01-05 02:03,tomatoes,19.5
2027-01-05 02:03,peppers,16.0
2027-01-05 02:03,cucumbers,16.2
2027-01-05 02:03,seedlings,16.9
2027-01-05 02:06,tomatoes,19.2
2027-01-05 02:06,peppers,16.0
2027-01-05 02:06,cucumbers,15.8
2027-01-05 02:06,seedlings,16.9
2027-01-05 02:09,tomatoes,18.6
2027-01-05 02:09,peppers,16.2
2027-01-05 02:09,cucumbers,15.4
2027-01-05 02:09,seedlings,17.0
2027-01-05 02:12,tomatoes,17.8
2027-01-05 02:12,peppers,16.8
2027-01-05 02:12,cucumbers,15.1
2027-01-05 02:12,seedlings,17.0
2027-01-05 02:15,tomatoes,16.9
2027-01-05 02:15,peppers,17.6
2027-01-05 02:15,cucumbers,15.1
2027-01-05 02:15,seedlings,17.0
2027-01-05 02:18,tomatoes,16.3
2027-01-05 02:18,peppers,18.1
2027-01-05 02:18,cucumbers,15.9
2027-01-05 02:18,seedlings,16.9
2027-01-05 02:21,tomatoes,15.3
2027-01-05 02:21,peppers,18.2
2027-01-05 02:21,cucumbers,17.0
2027-01-05 02:21,seedlings,17.0
2027-01-05 02:24,tomatoes,14.8
2027-01-05 02:24,peppers,17.9
2027-01-05 02:24,cucumbers,18.1
2027-01-05 02:24,seedlings,17.0
2027-01-05 02:27,tomatoes,14.6
2027-01-05 02:27,peppers,17.7
2027-01-05 02:27,cucumbers,18.8
2027-01-05 02:27,seedlings,17.0
2027-01-05 02:30,tomatoes,14.9
2027-01-05 02:30,peppers,17.5
2027-01-05 02:30,cucumbers,18.9
2027-01-05 02:30,seedlings,17.0
2027-01-05 02:33,tomatoes,15.6
2027-01-05 02:33,peppers,17.3
2027-01-05 02:33,cucumbers,18.6
2027-01-05 02:33,seedlings,17.0
2027-01-05 02:36,tomatoes,16.3
2027-01-05 02:36,peppers,17.0
2027-01-05 02:36,cucumbers,18.2
2027-01-05 02:36,seedlings,17.0
2027-01-05 02:39,tomatoes,17.0
2027-01-05 02:39,peppers,16.8
2027-01-05 02:39,cucumbers,17.8
2027-01-05 02:39,seedlings,17.0
2027-01-05 02:42,tomatoes,17.7
2027-01-05 02:42,peppers,16.5
2027-01-05 02:42,cucumbers,17.4
2027-01-05 02:42,seedlings,17.0
2027-01-05 02:45,tomatoes,18.5
2027-01-05 02:45,peppers,16.3
2027-01-05 02:45,cucumbers,17.0
2027-01-05 02:45,seedlings,17.0
2027-01-05 02:48,tomatoes,19.1
2027-01-05 02:48,peppers,16.1
2027-01-05 02:48,cucumbers,16.6
2027-01-05 02:48,seedlings,17.0
2027-01-05 02:51,tomatoes,19.5
2027-01-05 02:51,peppers,16.0
2027-01-05 02:51,cucumbers,16.3
2027-01-05 02:51,seedlings,17.0
2027-01-05 02:54,tomatoes,19.4
2027-01-05 02:54,peppers,16.0
2027-01-05 02:54,cucumbers,15.8
2027-01-05 02:54,seedlings,16.9
2027-01-05 02:57,tomatoes,18.9
2027-01-05 02:57,peppers,16.1
2027-01-05 02:57,cucumbers,15.5
2027-01-05 02:57,seedlings,17.0
2027-01-05 03:00,tomatoes,18.1
2027-01-05 03:00,peppers,16.6
2027-01-05 03:00,cucumbers,15.2
2027-01-05 03:00,seedlings,17.0
2027-01-05 03:03,tomatoes,17.3
2027-01-05 03:03,peppers,17.4
2027-01-05 03:03,cucumbers,15.1
2027-01-05 03:03,seedlings,17.0
2027-01-05 03:06,tomatoes,16.5
2027-01-05 03:06,peppers,18.0
2027-01-05 03:06,cucumbers,15.5
2027-01-05 03:06,seedlings,17.0
2027-01-05 03:09,tomatoes,15.7
2027-01-05 03:09,peppers,18.3
2027-01-05 03:09,cucumbers,16.5
2027-01-05 03:09,seedlings,17.0
2027-01-05 03:12,tomatoes,14.9
2027-01-05 03:12,peppers,18.1
2027-01-05 03:12,cucumbers,17.8
2027-01-05 03:12,seedlings,17.0
2027-01-05 03:15,tomatoes,14.6
2027-01-05 03:15,peppers,17.9
2027-01-05 03:15,cucumbers,18.7
2027-01-05 03:15,seedlings,17.0
2027-01-05 03:18,tomatoes,14.7
2027-01-05 03:18,peppers,17.6
2027-01-05 03:18,cucumbers,18.9
2027-01-05 03:18,seedlings,17.0
2027-01-05 03:21,tomatoes,15.3
2027-01-05 03:21,peppers,17.3
2027-01-05 03:21,cucumbers,18.8
2027-01-05 03:21,seedlings,16.9
2027-01-05 03:24,tomatoes,15.9
2027-01-05 03:24,peppers,17.2
2027-01-05 03:24,cucumbers,18.3
2027-01-05 03:24,seedlings,17.0
2027-01-05 03:27,tomatoes,16.7
2027-01-05 03:27,peppers,16.9
2027-01-05 03:27,cucumbers,18.0
2027-01-05 03:27,seedlings,17.0
2027-01-05 03:30,tomatoes,17.4
2027-01-05 03:30,peppers,16.6
2027-01-05 03:30,cucumbers,17.7
2027-01-05 03:30,seedlings,17.0
2027-01-05 03:33,tomatoes,18.1
2027-01-05 03:33,peppers,16.3
2027-01-05 03:33,cucumbers,17.3
2027-01-05 03:33,seedlings,17.0
2027-01-05 03:36,tomatoes,18.9
2027-01-05 03:36,peppers,16.1
2027-01-05 03:36,cucumbers,16.8
2027-01-05 03:36,seedlings,17.0
2027-01-05 03:39,tomatoes,19.5
2027-01-05 03:39,peppers,16.1
2027-01-05 03:39,cucumbers,16.4
2027-01-05 03:39,seedlings,16.9
2027-01-05 03:42,tomatoes,19.5
2027-01-05 03:42,peppers,15.9
2027-01-05 03:42,cucumbers,16.0
2027-01-05 03:42,seedlings,16.9
2027-01-05 03:45,tomatoes,19.2
2027-01-05 03:45,peppers,16.1
2027-01-05 03:45,cucumbers,15.6
2027-01-05 03:45,seedlings,17.0
2027-01-05 03:48,tomatoes,18.4
2027-01-05 03:48,peppers,16.4
2027-01-05 03:48,cucumbers,15.3
2027-01-05 03:48,seedlings,17.0
2027-01-05 03:51,tomatoes,17.6
2027-01-05 03:51,peppers,17.0
2027-01-05 03:51,cucumbers,15.1
2027-01-05 03:51,seedlings,17.0
2027-01-05 03:54,tomatoes,16.8
2027-01-05 03:54,peppers,17.8
2027-01-05 03:54,cucumbers,15.2
2027-01-05 03:54,seedlings,16.9
2027-01-05 03:57,tomatoes,16.0
2027-01-05 03:57,peppers,18.2
2027-01-05 03:57,cucumbers,16.1
2027-01-05 03:57,seedlings,17.0
2027-01-05 04:00,tomatoes,15.2
2027-01-05 04:00,peppers,18.2
2027-01-05 04:00,cucumbers,17.3
2027-01-05 04:00,seedlings,17.0
2027-01-05 04:03,tomatoes,14.7
2027-01-05 04:03,peppers,17.9
2027-01-05 04:03,cucumbers,18.4
2027-01-05 04:03,seedlings,17.0
2027-01-05 04:06,tomatoes,14.5
2027-01-05 04:06,peppers,17.6
2027-01-05 04:06,cucumbers,18.9
2027-01-05 04:06,seedlings,17.0
2027-01-05 04:09,tomatoes,15.0
2027-01-05 04:09,peppers,17.5
2027-01-05 04:09,cucumbers,18.9
2027-01-05 04:09,seedlings,17.0
2027-01-05 04:12,tomatoes,15.7
2027-01-05 04:12,peppers,17.3
2027-01-05 04:12,cucumbers,18.5
2027-01-05 04:12,seedlings,17.0
2027-01-05 04:15,tomatoes,16.5
2027-01-05 04:15,peppers,17.0
2027-01-05 04:15,cucumbers,18.2
2027-01-05 04:15,seedlings,17.0
2027-01-05 04:18,tomatoes,17.2
2027-01-05 04:18,peppers,16.7
2027-01-05 04:18,cucumbers,17.8
2027-01-05 04:18,seedlings,16.9
2027-01-05 04:21,tomatoes,18.0
2027-01-05 04:21,peppers,16.4
2027-01-05 04:21,cucumbers,17.4
2027-01-05 04:21,seedlings,17.0
2027-01-05 04:24,tomatoes,18.7
2027-01-05 04:24,peppers,16.1
2027-01-05 04:24,cucumbers,17.1
2027-01-05 04:24,seedlings,17.0
2027-01-05 04:27,tomatoes,19.4
2027-01-05 04:27,peppers,16.0
2027-01-05 04:27,cucumbers,16.5
2027-01-05 04:27,seedlings,17.0
2027-01-05 04:30,tomatoes,19.6
2027-01-05 04:30,peppers,16.0
2027-01-05 04:30,cucumbers,16.1
2027-01-05 04:30,seedlings,17.1
2027-01-05 04:33,tomatoes,19.3
2027-01-05 04:33,peppers,16.0
2027-01-05 04:33,cucumbers,15.7
2027-01-05 04:33,seedlings,16.9
2027-01-05 04:36,tomatoes,18.6
2027-01-05 04:36,peppers,16.3
2027-01-05 04:36,cucumbers,15.3
2027-01-05 04:36,seedlings,17.0
2027-01-05 04:39,tomatoes,17.8
2027-01-05 04:39,peppers,16.8
2027-01-05 04:39,cucumbers,15.0
2027-01-05 04:39,seedlings,17.0
2027-01-05 04:42,tomatoes,17.0
2027-01-05 04:42,peppers,17.6
2027-01-05 04:42,cucumbers,15.1
2027-01-05 04:42,seedlings,17.0
2027-01-05 04:45,tomatoes,16.2
2027-01-05 04:45,peppers,18.2
2027-01-05 04:45,cucumbers,15.7
2027-01-05 04:45,seedlings,17.1
2027-01-05 04:48,tomatoes,15.4
2027-01-05 04:48,peppers,18.3
2027-01-05 04:48,cucumbers,16.8
2027-01-05 04:48,seedlings,17.0
2027-01-05 04:51,tomatoes,14.8
2027-01-05 04:51,peppers,18.0
2027-01-05 04:51,cucumbers,18.1
2027-01-05 04:51,seedlings,17.0
2027-01-05 04:54,tomatoes,14.6
2027-01-05 04:54,peppers,17.7
2027-01-05 04:54,cucumbers,18.9
2027-01-05 04:54,seedlings,16.9
2027-01-05 04:57,tomatoes,14.6
2027-01-05 04:57,peppers,17.5
2027-01-05 04:57,cucumbers,19.0
2027-01-05 04:57,seedlings,17.1
2027-01-05 05:00,tomatoes,14.7
2027-01-05 05:00,peppers,17.2
2027-01-05 05:00,cucumbers,18.7
2027-01-05 05:00,seedlings,17.0
2027-01-05 05:03,tomatoes,15.0
2027-01-05 05:03,peppers,17.2
2027-01-05 05:03,cucumbers,18.3
2027-01-05 05:03,seedlings,17.1
2027-01-05 05:06,tomatoes,15.3
2027-01-05 05:06,peppers,16.9
2027-01-05 05:06,cucumbers,17.9
2027-01-05 05:06,seedlings,17.1
2027-01-05 05:09,tomatoes,15.4
2027-01-05 05:09,peppers,16.9
2027-01-05 05:09,cucumbers,17.6
2027-01-05 05:09,seedlings,17.0
2027-01-05 05:12,tomatoes,15.7
2027-01-05 05:12,peppers,16.9
2027-01-05 05:12,cucumbers,17.3
2027-01-05 05:12,seedlings,17.0
2027-01-05 05:15,tomatoes,15.7
2027-01-05 05:15,peppers,16.8
2027-01-05 05:15,cucumbers,17.2
2027-01-05 05:15,seedlings,17.0
2027-01-05 05:18,tomatoes,15.9
2027-01-05 05:18,peppers,16.9
2027-01-05 05:18,cucumbers,17.0
2027-01-05 05:18,seedlings,17.1
2027-01-05 05:21,tomatoes,16.1
2027-01-05 05:21,peppers,16.9
2027-01-05 05:21,cucumbers,16.9
2027-01-05 05:21,seedlings,17.0
2027-01-05 05:24,tomatoes,16.1
2027-01-05 05:24,peppers,17.0
2027-01-05 05:24,cucumbers,17.0
2027-01-05 05:24,seedlings,17.1
2027-01-05 05:27,tomatoes,16.3
2027-01-05 05:27,peppers,17.0
2027-01-05 05:27,cucumbers,16.9
2027-01-05 05:27,seedlings,17.0
2027-01-05 05:30,tomatoes,16.3
2027-01-05 05:30,peppers,16.9
2027-01-05 05:30,cucumbers,16.9
2027-01-05 05:30,seedlings,17.1
2027-01-05 05:33,tomatoes,16.3
2027-01-05 05:33,peppers,17.0
2027-01-05 05:33,cucumbers,16.9
2027-01-05 05:33,seedlings,17.1
2027-01-05 05:36,tomatoes,16.5
2027-01-05 05:36,peppers,17.0
2027-01-05 05:36,cucumbers,17.0
2027-01-05 05:36,seedlings,17.0
2027-01-05 05:39,tomatoes,16.5
2027-01-05 05:39,peppers,17.0
2027-01-05 05:39,cucumbers,17.0
2027-01-05 05:39,seedlings,16.9
2027-01-05 05:42,tomatoes,16.5
2027-01-05 05:42,peppers,17.0
2027-01-05 05:42,cucumbers,17.0
2027-01-05 05:42,seedlings,17.0
2027-01-05 05:45,tomatoes,16.6
2027-01-05 05:45,peppers,17.1
2027-01-05 05:45,cucumbers,17.0
2027-01-05 05:45,seedlings,17.0
2027-01-05 05:48,tomatoes,16.6
2027-01-05 05:48,peppers,17.0
2027-01-05 05:48,cucumbers,17.0
2027-01-05 05:48,seedlings,17.1
2027-01-05 05:51,tomatoes,16.6
2027-01-05 05:51,peppers,17.0
2027-01-05 05:51,cucumbers,17.0
2027-01-05 05:51,seedlings,17.0
2027-01-05 05:54,tomatoes,16.7
2027-01-05 05:54,peppers,17.0
2027-01-05 05:54,cucumbers,17.1
2027-01-05 05:54,seedlings,17.0
2027-01-05 05:57,tomatoes,16.7
2027-01-05 05:57,peppers,17.0
2027-01-05 05:57,cucumbers,17.0
2027-01-05 05:57,seedlings,17.0
2027-01-05 06:00,tomatoes,16.7
2027-01-05 06:00,peppers,17.1
2027-01-05 06:00,cucumbers,17.1
2027-01-05 06:00,seedlings,17.0
2027-01-05 06:03,tomatoes,16.7
2027-01-05 06:03,peppers,17.0
2027-01-05 06:03,cucumbers,17.1
2027-01-05 06:03,seedlings,17.0
2027-01-05 06:06,tomatoes,16.8
2027-01-05 06:06,peppers,17.2
2027-01-05 06:06,cucumbers,17.1
2027-01-05 06:06,seedlings,17.1
2027-01-05 06:09,tomatoes,16.9
2027-01-05 06:09,peppers,17.6
2027-01-05 06:09,cucumbers,17.5
2027-01-05 06:09,seedlings,17.2
2027-01-05 06:12,tomatoes,17.1
2027-01-05 06:12,peppers,17.9
2027-01-05 06:12,cucumbers,17.8
2027-01-05 06:12,seedlings,17.4
2027-01-05 06:15,tomatoes,17.3
2027-01-05 06:15,peppers,18.3
2027-01-05 06:15,cucumbers,18.2
2027-01-05 06:15,seedlings,17.7
2027-01-05 06:18,tomatoes,17.6
2027-01-05 06:18,peppers,18.6
2027-01-05 06:18,cucumbers,18.6
2027-01-05 06:18,seedlings,18.0
2027-01-05 06:21,tomatoes,17.8
2027-01-05 06:21,peppers,19.0
2027-01-05 06:21,cucumbers,18.9
2027-01-05 06:21,seedlings,18.3
2027-01-05 06:24,tomatoes,18.1
2027-01-05 06:24,peppers,19.3
2027-01-05 06:24,cucumbers,19.2
2027-01-05 06:24,seedlings,18.7
2027-01-05 06:27,tomatoes,18.4
2027-01-05 06:27,peppers,19.3
2027-01-05 06:27,cucumbers,19.4
2027-01-05 06:27,seedlings,19.0
2027-01-05 06:30,tomatoes,18.6
2027-01-05 06:30,peppers,19.4
2027-01-05 06:30,cucumbers,19.3
2027-01-05 06:30,seedlings,19.1
2027-01-05 06:33,tomatoes,18.8
2027-01-05 06:33,peppers,19.4
2027-01-05 06:33,cucumbers,19.3
2027-01-05 06:33,seedlings,19.3
2027-01-05 06:36,tomatoes,18.9
2027-01-05 06:36,peppers,19.3
2027-01-05 06:36,cucumbers,19.2
2027-01-05 06:36,seedlings,19.4
2027-01-05 06:39,tomatoes,19.1
2027-01-05 06:39,peppers,19.3
2027-01-05 06:39,cucumbers,19.0
2027-01-05 06:39,seedlings,19.5
2027-01-05 06:42,tomatoes,19.2
2027-01-05 06:42,peppers,19.4
2027-01-05 06:42,cucumbers,19.0
2027-01-05 06:42,seedlings,19.5
2027-01-05 06:45,tomatoes,19.2
2027-01-05 06:45,peppers,19.4
2027-01-05 06:45,cucumbers,18.8
2027-01-05 06:45,seedlings,19.5
2027-01-05 06:48,tomatoes,19.3
2027-01-05 06:48,peppers,19.5
2027-01-05 06:48,cucumbers,19.0
2027-01-05 06:48,seedlings,19.5
2027-01-05 06:51,tomatoes,19.4
2027-01-05 06:51,peppers,19.5
2027-01-05 06:51,cucumbers,19.1
2027-01-05 06:51,seedlings,19.5
2027-01-05 06:54,tomatoes,19.3
2027-01-05 06:54,peppers,19.5
2027-01-05 06:54,cucumbers,19.1
2027-01-05 06:54,seedlings,19.6
2027-01-05 06:57,tomatoes,19.4
2027-01-05 06:57,peppers,19.6
2027-01-05 06:57,cucumbers,19.3
2027-01-05 06:57,seedlings,19.5
2027-01-05 07:00,tomatoes,19.5
2027-01-05 07:00,peppers,19.6
2027-01-05 07:00,cucumbers,19.4
2027-01-05 07:00,seedlings,19.5
