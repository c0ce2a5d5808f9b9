time,junction,stage,state
2027-01-04 06:55:00,Domlur,A,green
2027-01-04 06:55:39,Domlur,A,amber
2027-01-04 06:55:42,Domlur,A,red
2027-01-04 06:55:44,Domlur,B,green
2027-01-04 06:56:09,Domlur,B,amber
2027-01-04 06:56:12,Domlur,B,red
2027-01-04 06:56:14,Domlur,P,walk
2027-01-04 06:56:22,Domlur,P,flashing
2027-01-04 06:56:30,Domlur,P,red
2027-01-04 06:56:32,Domlur,A,green
2027-01-04 06:57:05,Domlur,A,amber
2027-01-04 06:57:08,Domlur,A,red
2027-01-04 06:57:10,Domlur,B,green
2027-01-04 06:57:26,Domlur,B,amber
2027-01-04 06:57:29,Domlur,B,red
2027-01-04 06:57:31,Domlur,P,walk
2027-01-04 06:57:39,Domlur,P,flashing
2027-01-04 06:57:47,Domlur,P,red
2027-01-04 06:57:49,Domlur,A,green
2027-01-04 06:58:10,Domlur,A,amber
2027-01-04 06:58:13,Domlur,A,red
2027-01-04 06:58:15,Domlur,B,green
2027-01-04 06:58:28,Domlur,B,amber
2027-01-04 06:58:31,Domlur,B,red
2027-01-04 06:58:33,Domlur,A,green
2027-01-04 06:58:55,Domlur,A,amber
2027-01-04 06:58:58,Domlur,A,red
2027-01-04 06:59:00,Domlur,B,green
2027-01-04 06:59:16,Domlur,B,amber
2027-01-04 06:59:19,Domlur,B,red
2027-01-04 06:59:21,Domlur,P,walk
2027-01-04 06:59:29,Domlur,P,flashing
2027-01-04 06:59:37,Domlur,P,red
2027-01-04 06:59:39,Domlur,A,green
2027-01-04 07:00:19,Domlur,A,amber
2027-01-04 07:00:22,Domlur,A,red
2027-01-04 07:00:24,Domlur,B,green
2027-01-04 07:00:42,Domlur,B,amber
2027-01-04 07:00:45,Domlur,B,red
2027-01-04 07:00:47,Domlur,P,walk
2027-01-04 07:00:55,Domlur,P,flashing
2027-01-04 07:01:03,Domlur,P,red
2027-01-04 07:01:05,Domlur,A,green
2027-01-04 07:01:25,Domlur,A,amber
2027-01-04 07:01:28,Domlur,A,red
2027-01-04 07:01:30,Domlur,B,green
2027-01-04 07:01:50,Domlur,B,amber
2027-01-04 07:01:53,Domlur,B,red
2027-01-04 07:01:55,Domlur,P,walk
2027-01-04 07:02:03,Domlur,P,flashing
2027-01-04 07:02:11,Domlur,P,red
2027-01-04 07:02:13,Domlur,A,green
2027-01-04 07:02:57,Domlur,A,amber
2027-01-04 07:03:00,Domlur,A,red
2027-01-04 07:03:02,Domlur,B,green
2027-01-04 07:03:21,Domlur,B,amber
2027-01-04 07:03:24,Domlur,B,red
2027-01-04 07:03:26,Domlur,A,green
2027-01-04 07:04:03,Domlur,A,amber
2027-01-04 07:04:06,Domlur,A,red
2027-01-04 07:04:08,Domlur,B,green
2027-01-04 07:04:18,Domlur,B,amber
2027-01-04 07:04:21,Domlur,B,red
2027-01-04 07:04:23,Domlur,P,walk
2027-01-04 07:04:31,Domlur,P,flashing
2027-01-04 07:04:39,Domlur,P,red
2027-01-04 07:04:41,Domlur,A,green
2027-01-04 07:05:21,Domlur,A,amber
2027-01-04 07:05:24,Domlur,A,red
2027-01-04 07:05:26,Domlur,B,green
2027-01-04 07:05:48,Domlur,B,amber
2027-01-04 07:05:51,Domlur,B,red
2027-01-04 07:05:53,Domlur,P,walk
2027-01-04 07:06:01,Domlur,P,flashing
2027-01-04 07:06:09,Domlur,P,red
2027-01-04 07:06:11,Domlur,A,green
2027-01-04 07:06:44,Domlur,A,amber
2027-01-04 07:06:47,Domlur,A,red
2027-01-04 07:06:49,Domlur,B,green
2027-01-04 07:06:59,Domlur,B,amber
2027-01-04 07:07:02,Domlur,B,red
2027-01-04 07:07:04,Domlur,A,green
2027-01-04 07:07:24,Domlur,A,amber
2027-01-04 07:07:27,Domlur,A,red
2027-01-04 07:07:29,Domlur,B,green
2027-01-04 07:07:50,Domlur,B,amber
2027-01-04 07:07:53,Domlur,B,red
2027-01-04 07:07:55,Domlur,A,green
2027-01-04 07:08:22,Domlur,A,amber
2027-01-04 07:08:25,Domlur,A,red
2027-01-04 07:08:27,Domlur,P,walk
2027-01-04 07:08:35,Domlur,P,flashing
2027-01-04 07:08:43,Domlur,P,red
2027-01-04 07:08:45,Domlur,A,green
2027-01-04 07:09:22,Domlur,A,amber
2027-01-04 07:09:25,Domlur,A,red
2027-01-04 07:09:27,Domlur,P,walk
2027-01-04 07:09:35,Domlur,P,flashing
2027-01-04 07:09:43,Domlur,P,red
2027-01-04 07:09:45,Domlur,A,green
2027-01-04 07:10:30,Domlur,A,amber
2027-01-04 07:10:33,Domlur,A,red
2027-01-04 07:10:35,Domlur,P,walk
2027-01-04 07:10:43,Domlur,P,flashing
2027-01-04 07:10:51,Domlur,P,red
2027-01-04 07:10:53,Domlur,A,green
2027-01-04 07:11:17,Domlur,A,amber
2027-01-04 07:11:20,Domlur,A,red
2027-01-04 07:11:22,Domlur,P,walk
2027-01-04 07:11:30,Domlur,P,flashing
2027-01-04 07:11:38,Domlur,P,red
2027-01-04 07:11:40,Domlur,A,green
2027-01-04 07:12:24,Domlur,A,amber
2027-01-04 07:12:27,Domlur,A,red
2027-01-04 07:12:29,Domlur,B,green
2027-01-04 07:12:45,Domlur,B,amber
2027-01-04 07:12:48,Domlur,B,red
2027-01-04 07:12:50,Domlur,P,walk
2027-01-04 07:12:58,Domlur,P,flashing
2027-01-04 07:13:06,Domlur,P,red
2027-01-04 07:13:08,Domlur,A,green
2027-01-04 07:13:41,Domlur,A,amber
2027-01-04 07:13:44,Domlur,A,red
2027-01-04 07:13:46,Domlur,B,green
2027-01-04 07:14:01,Domlur,B,amber
2027-01-04 07:14:04,Domlur,B,red
2027-01-04 07:14:06,Domlur,A,green
2027-01-04 07:14:40,Domlur,A,amber
2027-01-04 07:14:43,Domlur,A,red
2027-01-04 07:14:45,Domlur,B,green
2027-01-04 07:15:00,Domlur,B,amber
2027-01-04 07:15:03,Domlur,B,red
2027-01-04 07:15:05,Domlur,P,walk
2027-01-04 07:15:13,Domlur,P,flashing
2027-01-04 07:15:21,Domlur,P,red
2027-01-04 07:15:23,Domlur,A,green
2027-01-04 07:16:00,Domlur,A,amber
2027-01-04 07:16:03,Domlur,A,red
2027-01-04 07:16:05,Domlur,B,green
2027-01-04 07:16:35,Domlur,B,amber
2027-01-04 07:16:38,Domlur,B,red
2027-01-04 07:16:40,Domlur,P,walk
2027-01-04 07:16:50,Domlur,P,flashing
2027-01-04 07:16:58,Domlur,P,red
2027-01-04 07:17:00,Domlur,A,green
2027-01-04 07:18:00,Domlur,A,amber
2027-01-04 07:18:03,Domlur,A,red
2027-01-04 07:18:05,Domlur,B,green
2027-01-04 07:18:29,Domlur,B,amber
2027-01-04 07:18:32,Domlur,B,red
2027-01-04 07:18:34,Domlur,P,walk
2027-01-04 07:18:44,Domlur,P,flashing
2027-01-04 07:18:52,Domlur,P,red
2027-01-04 07:18:54,Domlur,A,green
2027-01-04 07:20:00,Domlur,A,amber
2027-01-04 07:20:03,Domlur,A,red
2027-01-04 07:20:05,Domlur,B,green
2027-01-04 07:20:29,Domlur,B,amber
2027-01-04 07:20:32,Domlur,B,red
2027-01-04 07:20:34,Domlur,P,walk
2027-01-04 07:20:44,Domlur,P,flashing
2027-01-04 07:20:52,Domlur,P,red
2027-01-04 07:20:54,Domlur,A,green
2027-01-04 07:22:00,Domlur,A,amber
2027-01-04 07:22:03,Domlur,A,red
2027-01-04 07:22:05,Domlur,B,green
2027-01-04 07:22:26,Domlur,B,amber
2027-01-04 07:22:29,Domlur,B,red
2027-01-04 07:22:31,Domlur,P,walk
2027-01-04 07:22:41,Domlur,P,flashing
2027-01-04 07:22:49,Domlur,P,red
2027-01-04 07:22:51,Domlur,A,green
2027-01-04 07:24:00,Domlur,A,amber
2027-01-04 07:24:03,Domlur,A,red
2027-01-04 07:24:05,Domlur,B,green
2027-01-04 07:24:33,Domlur,B,amber
2027-01-04 07:24:36,Domlur,B,red
2027-01-04 07:24:38,Domlur,P,walk
2027-01-04 07:24:48,Domlur,P,flashing
2027-01-04 07:24:56,Domlur,P,red
2027-01-04 07:24:58,Domlur,A,green
2027-01-04 07:26:00,Domlur,A,amber
2027-01-04 07:26:03,Domlur,A,red
2027-01-04 07:26:05,Domlur,B,green
2027-01-04 07:26:34,Domlur,B,amber
2027-01-04 07:26:37,Domlur,B,red
2027-01-04 07:26:39,Domlur,A,green
2027-01-04 07:28:00,Domlur,A,amber
2027-01-04 07:28:03,Domlur,A,red
2027-01-04 07:28:05,Domlur,B,green
2027-01-04 07:28:34,Domlur,B,amber
2027-01-04 07:28:37,Domlur,B,red
2027-01-04 07:28:39,Domlur,P,walk
2027-01-04 07:28:49,Domlur,P,flashing
2027-01-04 07:28:57,Domlur,P,red
2027-01-04 07:28:59,Domlur,A,green
2027-01-04 07:30:00,Domlur,A,amber
2027-01-04 07:30:03,Domlur,A,red
2027-01-04 07:30:05,Domlur,B,green
2027-01-04 07:30:36,Domlur,B,amber
2027-01-04 07:30:39,Domlur,B,red
2027-01-04 07:30:41,Domlur,P,walk
2027-01-04 07:30:51,Domlur,P,flashing
2027-01-04 07:30:59,Domlur,P,red
2027-01-04 07:31:01,Domlur,A,green
2027-01-04 07:32:00,Domlur,A,amber
2027-01-04 07:32:03,Domlur,A,red
2027-01-04 07:32:05,Domlur,B,green
2027-01-04 07:32:38,Domlur,B,amber
2027-01-04 07:32:41,Domlur,B,red
2027-01-04 07:32:43,Domlur,P,walk
2027-01-04 07:32:53,Domlur,P,flashing
2027-01-04 07:33:01,Domlur,P,red
2027-01-04 07:33:03,Domlur,A,green
2027-01-04 07:34:00,Domlur,A,amber
2027-01-04 07:34:03,Domlur,A,red
2027-01-04 07:34:05,Domlur,B,green
2027-01-04 07:34:32,Domlur,B,amber
2027-01-04 07:34:35,Domlur,B,red
2027-01-04 07:34:37,Domlur,P,walk
2027-01-04 07:34:47,Domlur,P,flashing
2027-01-04 07:34:55,Domlur,P,red
2027-01-04 07:34:57,Domlur,A,green
2027-01-04 07:36:00,Domlur,A,amber
2027-01-04 07:36:03,Domlur,A,red
2027-01-04 07:36:05,Domlur,B,green
2027-01-04 07:36:29,Domlur,B,amber
2027-01-04 07:36:32,Domlur,B,red
2027-01-04 07:36:34,Domlur,P,walk
2027-01-04 07:36:44,Domlur,P,flashing
2027-01-04 07:36:52,Domlur,P,red
2027-01-04 07:36:54,Domlur,A,green
2027-01-04 07:38:00,Domlur,A,amber
2027-01-04 07:38:03,Domlur,A,red
2027-01-04 07:38:05,Domlur,B,green
2027-01-04 07:38:39,Domlur,B,amber
2027-01-04 07:38:42,Domlur,B,red
2027-01-04 07:38:44,Domlur,A,green
2027-01-04 07:40:00,Domlur,A,amber
2027-01-04 07:40:03,Domlur,A,red
2027-01-04 07:40:05,Domlur,B,green
2027-01-04 07:40:35,Domlur,B,amber
2027-01-04 07:40:38,Domlur,B,red
2027-01-04 07:40:40,Domlur,P,walk
2027-01-04 07:40:50,Domlur,P,flashing
2027-01-04 07:40:58,Domlur,P,red
2027-01-04 07:41:00,Domlur,A,green
2027-01-04 07:42:00,Domlur,A,amber
2027-01-04 07:42:03,Domlur,A,red
2027-01-04 07:42:05,Domlur,B,green
2027-01-04 07:42:40,Domlur,B,amber
2027-01-04 07:42:43,Domlur,B,red
2027-01-04 07:42:45,Domlur,P,walk
2027-01-04 07:42:55,Domlur,P,flashing
2027-01-04 07:43:03,Domlur,P,red
2027-01-04 07:43:05,Domlur,A,green
2027-01-04 07:44:00,Domlur,A,amber
2027-01-04 07:44:03,Domlur,A,red
2027-01-04 07:44:05,Domlur,B,green
2027-01-04 07:44:37,Domlur,B,amber
2027-01-04 07:44:40,Domlur,B,red
2027-01-04 07:44:42,Domlur,P,walk
2027-01-04 07:44:52,Domlur,P,flashing
2027-01-04 07:45:00,Domlur,P,red
2027-01-04 07:45:02,Domlur,A,green
2027-01-04 07:46:00,Domlur,A,amber
2027-01-04 07:46:03,Domlur,A,red
2027-01-04 07:46:05,Domlur,B,green
2027-01-04 07:46:27,Domlur,B,amber
2027-01-04 07:46:30,Domlur,B,red
2027-01-04 07:46:32,Domlur,A,green
2027-01-04 07:48:00,Domlur,A,amber
2027-01-04 07:48:03,Domlur,A,red
2027-01-04 07:48:05,Domlur,B,green
2027-01-04 07:48:39,Domlur,B,amber
2027-01-04 07:48:42,Domlur,B,red
2027-01-04 07:48:44,Domlur,P,walk
2027-01-04 07:48:54,Domlur,P,flashing
2027-01-04 07:49:02,Domlur,P,red
2027-01-04 07:49:04,Domlur,A,green
2027-01-04 07:50:00,Domlur,A,amber
2027-01-04 07:50:03,Domlur,A,red
2027-01-04 07:50:05,Domlur,B,green
2027-01-04 07:50:32,Domlur,B,amber
2027-01-04 07:50:35,Domlur,B,red
2027-01-04 07:50:37,Domlur,A,green
2027-01-04 07:52:00,Domlur,A,amber
2027-01-04 07:52:03,Domlur,A,red
2027-01-04 07:52:05,Domlur,B,green
2027-01-04 07:52:28,Domlur,B,amber
2027-01-04 07:52:31,Domlur,B,red
2027-01-04 07:52:33,Domlur,P,walk
2027-01-04 07:52:43,Domlur,P,flashing
2027-01-04 07:52:51,Domlur,P,red
2027-01-04 07:52:53,Domlur,A,green
2027-01-04 07:54:00,Domlur,A,amber
2027-01-04 07:54:03,Domlur,A,red
2027-01-04 07:54:05,Domlur,B,green
2027-01-04 07:54:37,Domlur,B,amber
2027-01-04 07:54:40,Domlur,B,red
2027-01-04 07:54:42,Domlur,A,green
2027-01-04 07:56:00,Domlur,A,amber
2027-01-04 07:56:03,Domlur,A,red
2027-01-04 07:56:05,Domlur,B,green
2027-01-04 07:56:33,Domlur,B,amber
2027-01-04 07:56:36,Domlur,B,red
2027-01-04 07:56:38,Domlur,A,green
2027-01-04 07:58:00,Domlur,A,amber
2027-01-04 07:58:03,Domlur,A,red
2027-01-04 07:58:05,Domlur,B,green
2027-01-04 07:58:37,Domlur,B,amber
2027-01-04 07:58:40,Domlur,B,red
2027-01-04 07:58:42,Domlur,A,green
2027-01-04 08:00:00,Domlur,A,amber
2027-01-04 08:00:03,Domlur,A,red
2027-01-04 08:00:05,Domlur,B,green
2027-01-04 08:00:41,Domlur,B,amber
2027-01-04 08:00:44,Domlur,B,red
2027-01-04 08:00:46,Domlur,A,green
2027-01-04 08:02:00,Domlur,A,amber
2027-01-04 08:02:03,Domlur,A,red
2027-01-04 08:02:05,Domlur,B,green
2027-01-04 08:02:38,Domlur,B,amber
2027-01-04 08:02:41,Domlur,B,red
2027-01-04 08:02:43,Domlur,A,green
2027-01-04 08:04:00,Domlur,A,amber
2027-01-04 08:04:03,Domlur,A,red
2027-01-04 08:04:05,Domlur,B,green
2027-01-04 08:04:40,Domlur,B,amber
2027-01-04 08:04:43,Domlur,B,red
2027-01-04 08:04:45,Domlur,P,walk
2027-01-04 08:04:55,Domlur,P,flashing
2027-01-04 08:05:03,Domlur,P,red
2027-01-04 08:05:05,Domlur,A,green
2027-01-04 08:06:00,Domlur,A,amber
2027-01-04 08:06:03,Domlur,A,red
2027-01-04 08:06:05,Domlur,B,green
2027-01-04 08:06:33,Domlur,B,amber
2027-01-04 08:06:36,Domlur,B,red
2027-01-04 08:06:38,Domlur,A,green
2027-01-04 08:08:00,Domlur,A,amber
2027-01-04 08:08:03,Domlur,A,red
2027-01-04 08:08:05,Domlur,B,green
2027-01-04 08:08:29,Domlur,B,amber
2027-01-04 08:08:32,Domlur,B,red
2027-01-04 08:08:34,Domlur,A,green
2027-01-04 08:10:00,Domlur,A,amber
2027-01-04 08:10:03,Domlur,A,red
2027-01-04 08:10:05,Domlur,B,green
2027-01-04 08:10:26,Domlur,B,amber
2027-01-04 08:10:29,Domlur,B,red
2027-01-04 08:10:31,Domlur,P,walk
2027-01-04 08:10:41,Domlur,P,flashing
2027-01-04 08:10:49,Domlur,P,red
2027-01-04 08:10:51,Domlur,A,green
2027-01-04 08:12:00,Domlur,A,amber
2027-01-04 08:12:03,Domlur,A,red
2027-01-04 08:12:05,Domlur,B,green
2027-01-04 08:12:38,Domlur,B,amber
2027-01-04 08:12:41,Domlur,B,red
2027-01-04 08:12:43,Domlur,P,walk
2027-01-04 08:12:53,Domlur,P,flashing
2027-01-04 08:13:01,Domlur,P,red
2027-01-04 08:13:03,Domlur,A,green
2027-01-04 08:14:00,Domlur,A,amber
2027-01-04 08:14:03,Domlur,A,red
2027-01-04 08:14:05,Domlur,B,green
2027-01-04 08:14:32,Domlur,B,amber
2027-01-04 08:14:35,Domlur,B,red
2027-01-04 08:14:37,Domlur,A,green
2027-01-04 08:16:00,Domlur,A,amber
2027-01-04 08:16:03,Domlur,A,red
2027-01-04 08:16:05,Domlur,B,green
2027-01-04 08:16:30,Domlur,B,amber
2027-01-04 08:16:33,Domlur,B,red
2027-01-04 08:16:35,Domlur,P,walk
2027-01-04 08:16:45,Domlur,P,flashing
2027-01-04 08:16:53,Domlur,P,red
2027-01-04 06:55:00,Kodihalli,A,green
2027-01-04 06:55:37,Kodihalli,A,amber
2027-01-04 06:55:40,Kodihalli,A,red
2027-01-04 06:55:42,Kodihalli,B,green
2027-01-04 06:56:05,Kodihalli,B,amber
2027-01-04 06:56:08,Kodihalli,B,red
2027-01-04 06:56:10,Kodihalli,P,walk
2027-01-04 06:56:18,Kodihalli,P,flashing
2027-01-04 06:56:26,Kodihalli,P,red
2027-01-04 06:56:28,Kodihalli,A,green
2027-01-04 06:56:54,Kodihalli,A,amber
2027-01-04 06:56:57,Kodihalli,A,red
2027-01-04 06:56:59,Kodihalli,B,green
2027-01-04 06:57:15,Kodihalli,B,amber
2027-01-04 06:57:18,Kodihalli,B,red
2027-01-04 06:57:20,Kodihalli,P,walk
2027-01-04 06:57:28,Kodihalli,P,flashing
2027-01-04 06:57:36,Kodihalli,P,red
2027-01-04 06:57:38,Kodihalli,A,green
2027-01-04 06:58:08,Kodihalli,A,amber
2027-01-04 06:58:11,Kodihalli,A,red
2027-01-04 06:58:13,Kodihalli,A,green
2027-01-04 06:58:35,Kodihalli,A,amber
2027-01-04 06:58:38,Kodihalli,A,red
2027-01-04 06:58:40,Kodihalli,B,green
2027-01-04 06:58:53,Kodihalli,B,amber
2027-01-04 06:58:56,Kodihalli,B,red
2027-01-04 06:58:58,Kodihalli,P,walk
2027-01-04 06:59:06,Kodihalli,P,flashing
2027-01-04 06:59:14,Kodihalli,P,red
2027-01-04 06:59:16,Kodihalli,A,green
2027-01-04 06:59:48,Kodihalli,A,amber
2027-01-04 06:59:51,Kodihalli,A,red
2027-01-04 06:59:53,Kodihalli,A,green
2027-01-04 07:00:18,Kodihalli,A,amber
2027-01-04 07:00:21,Kodihalli,A,red
2027-01-04 07:00:23,Kodihalli,B,green
2027-01-04 07:00:36,Kodihalli,B,amber
2027-01-04 07:00:39,Kodihalli,B,red
2027-01-04 07:00:41,Kodihalli,A,green
2027-01-04 07:02:51,Kodihalli,A,amber
2027-01-04 07:02:54,Kodihalli,A,red
2027-01-04 07:02:56,Kodihalli,B,green
2027-01-04 07:03:20,Kodihalli,B,amber
2027-01-04 07:03:23,Kodihalli,B,red
2027-01-04 07:03:25,Kodihalli,P,walk
2027-01-04 07:03:35,Kodihalli,P,flashing
2027-01-04 07:03:43,Kodihalli,P,red
2027-01-04 07:03:45,Kodihalli,A,green
2027-01-04 07:04:52,Kodihalli,A,amber
2027-01-04 07:04:55,Kodihalli,A,red
2027-01-04 07:04:57,Kodihalli,B,green
2027-01-04 07:05:22,Kodihalli,B,amber
2027-01-04 07:05:25,Kodihalli,B,red
2027-01-04 07:05:27,Kodihalli,A,green
2027-01-04 07:06:53,Kodihalli,A,amber
2027-01-04 07:06:56,Kodihalli,A,red
2027-01-04 07:06:58,Kodihalli,B,green
2027-01-04 07:07:27,Kodihalli,B,amber
2027-01-04 07:07:30,Kodihalli,B,red
2027-01-04 07:07:32,Kodihalli,P,walk
2027-01-04 07:07:42,Kodihalli,P,flashing
2027-01-04 07:07:50,Kodihalli,P,red
2027-01-04 07:07:52,Kodihalli,A,green
2027-01-04 07:08:54,Kodihalli,A,amber
2027-01-04 07:08:57,Kodihalli,A,red
2027-01-04 07:08:59,Kodihalli,B,green
2027-01-04 07:09:26,Kodihalli,B,amber
2027-01-04 07:09:29,Kodihalli,B,red
2027-01-04 07:09:31,Kodihalli,A,green
2027-01-04 07:10:54,Kodihalli,A,amber
2027-01-04 07:10:57,Kodihalli,A,red
2027-01-04 07:10:59,Kodihalli,B,green
2027-01-04 07:11:27,Kodihalli,B,amber
2027-01-04 07:11:30,Kodihalli,B,red
2027-01-04 07:11:32,Kodihalli,A,green
2027-01-04 07:12:55,Kodihalli,A,amber
2027-01-04 07:12:58,Kodihalli,A,red
2027-01-04 07:13:00,Kodihalli,B,green
2027-01-04 07:13:29,Kodihalli,B,amber
2027-01-04 07:13:32,Kodihalli,B,red
2027-01-04 07:13:34,Kodihalli,A,green
2027-01-04 07:14:56,Kodihalli,A,amber
2027-01-04 07:14:59,Kodihalli,A,red
2027-01-04 07:15:01,Kodihalli,B,green
2027-01-04 07:15:21,Kodihalli,B,amber
2027-01-04 07:15:24,Kodihalli,B,red
2027-01-04 07:15:26,Kodihalli,P,walk
2027-01-04 07:15:36,Kodihalli,P,flashing
2027-01-04 07:15:44,Kodihalli,P,red
2027-01-04 07:15:46,Kodihalli,A,green
2027-01-04 07:16:56,Kodihalli,A,amber
2027-01-04 07:16:59,Kodihalli,A,red
2027-01-04 07:17:01,Kodihalli,B,green
2027-01-04 07:17:34,Kodihalli,B,amber
2027-01-04 07:17:37,Kodihalli,B,red
2027-01-04 07:17:39,Kodihalli,P,walk
2027-01-04 07:17:49,Kodihalli,P,flashing
2027-01-04 07:17:57,Kodihalli,P,red
2027-01-04 07:17:59,Kodihalli,A,green
2027-01-04 07:18:57,Kodihalli,A,amber
2027-01-04 07:19:00,Kodihalli,A,red
2027-01-04 07:19:02,Kodihalli,B,green
2027-01-04 07:19:31,Kodihalli,B,amber
2027-01-04 07:19:34,Kodihalli,B,red
2027-01-04 07:19:36,Kodihalli,P,walk
2027-01-04 07:19:46,Kodihalli,P,flashing
2027-01-04 07:19:54,Kodihalli,P,red
2027-01-04 07:19:56,Kodihalli,A,green
2027-01-04 07:20:58,Kodihalli,A,amber
2027-01-04 07:21:01,Kodihalli,A,red
2027-01-04 07:21:03,Kodihalli,B,green
2027-01-04 07:21:34,Kodihalli,B,amber
2027-01-04 07:21:37,Kodihalli,B,red
2027-01-04 07:21:39,Kodihalli,P,walk
2027-01-04 07:21:49,Kodihalli,P,flashing
2027-01-04 07:21:57,Kodihalli,P,red
2027-01-04 07:21:59,Kodihalli,A,green
2027-01-04 07:22:58,Kodihalli,A,amber
2027-01-04 07:23:01,Kodihalli,A,red
2027-01-04 07:23:03,Kodihalli,B,green
2027-01-04 07:23:38,Kodihalli,B,amber
2027-01-04 07:23:41,Kodihalli,B,red
2027-01-04 07:23:43,Kodihalli,P,walk
2027-01-04 07:23:53,Kodihalli,P,flashing
2027-01-04 07:24:01,Kodihalli,P,red
2027-01-04 07:24:03,Kodihalli,A,green
2027-01-04 07:24:59,Kodihalli,A,amber
2027-01-04 07:25:02,Kodihalli,A,red
2027-01-04 07:25:04,Kodihalli,B,green
2027-01-04 07:25:26,Kodihalli,B,amber
2027-01-04 07:25:29,Kodihalli,B,red
2027-01-04 07:25:31,Kodihalli,P,walk
2027-01-04 07:25:41,Kodihalli,P,flashing
2027-01-04 07:25:49,Kodihalli,P,red
2027-01-04 07:25:51,Kodihalli,A,green
2027-01-04 07:27:00,Kodihalli,A,amber
2027-01-04 07:27:03,Kodihalli,A,red
2027-01-04 07:27:05,Kodihalli,B,green
2027-01-04 07:27:36,Kodihalli,B,amber
2027-01-04 07:27:39,Kodihalli,B,red
2027-01-04 07:27:41,Kodihalli,P,walk
2027-01-04 07:27:51,Kodihalli,P,flashing
2027-01-04 07:27:59,Kodihalli,P,red
2027-01-04 07:28:01,Kodihalli,A,green
2027-01-04 07:29:01,Kodihalli,A,amber
2027-01-04 07:29:04,Kodihalli,A,red
2027-01-04 07:29:06,Kodihalli,B,green
2027-01-04 07:29:41,Kodihalli,B,amber
2027-01-04 07:29:44,Kodihalli,B,red
2027-01-04 07:29:46,Kodihalli,A,green
2027-01-04 07:31:01,Kodihalli,A,amber
2027-01-04 07:31:04,Kodihalli,A,red
2027-01-04 07:31:06,Kodihalli,B,green
2027-01-04 07:31:40,Kodihalli,B,amber
2027-01-04 07:31:43,Kodihalli,B,red
2027-01-04 07:31:45,Kodihalli,P,walk
2027-01-04 07:31:55,Kodihalli,P,flashing
2027-01-04 07:32:03,Kodihalli,P,red
2027-01-04 07:32:05,Kodihalli,A,green
2027-01-04 07:33:02,Kodihalli,A,amber
2027-01-04 07:33:05,Kodihalli,A,red
2027-01-04 07:33:07,Kodihalli,B,green
2027-01-04 07:33:34,Kodihalli,B,amber
2027-01-04 07:33:37,Kodihalli,B,red
2027-01-04 07:33:39,Kodihalli,P,walk
2027-01-04 07:33:49,Kodihalli,P,flashing
2027-01-04 07:33:57,Kodihalli,P,red
2027-01-04 07:33:59,Kodihalli,A,green
2027-01-04 07:35:02,Kodihalli,A,amber
2027-01-04 07:35:05,Kodihalli,A,red
2027-01-04 07:35:07,Kodihalli,B,green
2027-01-04 07:35:35,Kodihalli,B,amber
2027-01-04 07:35:38,Kodihalli,B,red
2027-01-04 07:35:40,Kodihalli,P,walk
2027-01-04 07:35:50,Kodihalli,P,flashing
2027-01-04 07:35:58,Kodihalli,P,red
2027-01-04 07:36:00,Kodihalli,A,green
2027-01-04 07:37:03,Kodihalli,A,amber
2027-01-04 07:37:06,Kodihalli,A,red
2027-01-04 07:37:08,Kodihalli,B,green
2027-01-04 07:37:34,Kodihalli,B,amber
2027-01-04 07:37:37,Kodihalli,B,red
2027-01-04 07:37:39,Kodihalli,P,walk
2027-01-04 07:37:49,Kodihalli,P,flashing
2027-01-04 07:37:57,Kodihalli,P,red
2027-01-04 07:37:59,Kodihalli,A,green
2027-01-04 07:39:04,Kodihalli,A,amber
2027-01-04 07:39:07,Kodihalli,A,red
2027-01-04 07:39:09,Kodihalli,B,green
2027-01-04 07:39:34,Kodihalli,B,amber
2027-01-04 07:39:37,Kodihalli,B,red
2027-01-04 07:39:39,Kodihalli,P,walk
2027-01-04 07:39:49,Kodihalli,P,flashing
2027-01-04 07:39:57,Kodihalli,P,red
2027-01-04 07:39:59,Kodihalli,A,green
2027-01-04 07:41:04,Kodihalli,A,amber
2027-01-04 07:41:07,Kodihalli,A,red
2027-01-04 07:41:09,Kodihalli,B,green
2027-01-04 07:41:44,Kodihalli,B,amber
2027-01-04 07:41:47,Kodihalli,B,red
2027-01-04 07:41:49,Kodihalli,P,walk
2027-01-04 07:41:59,Kodihalli,P,flashing
2027-01-04 07:42:07,Kodihalli,P,red
2027-01-04 07:42:09,Kodihalli,A,green
2027-01-04 07:43:05,Kodihalli,A,amber
2027-01-04 07:43:08,Kodihalli,A,red
2027-01-04 07:43:10,Kodihalli,B,green
2027-01-04 07:43:38,Kodihalli,B,amber
2027-01-04 07:43:41,Kodihalli,B,red
2027-01-04 07:43:43,Kodihalli,P,walk
2027-01-04 07:43:53,Kodihalli,P,flashing
2027-01-04 07:44:01,Kodihalli,P,red
2027-01-04 07:44:03,Kodihalli,A,green
2027-01-04 07:45:06,Kodihalli,A,amber
2027-01-04 07:45:09,Kodihalli,A,red
2027-01-04 07:45:11,Kodihalli,B,green
2027-01-04 07:45:39,Kodihalli,B,amber
2027-01-04 07:45:42,Kodihalli,B,red
2027-01-04 07:45:44,Kodihalli,P,walk
2027-01-04 07:45:54,Kodihalli,P,flashing
2027-01-04 07:46:02,Kodihalli,P,red
2027-01-04 07:46:04,Kodihalli,A,green
2027-01-04 07:47:07,Kodihalli,A,amber
2027-01-04 07:47:10,Kodihalli,A,red
2027-01-04 07:47:12,Kodihalli,B,green
2027-01-04 07:47:46,Kodihalli,B,amber
2027-01-04 07:47:49,Kodihalli,B,red
2027-01-04 07:47:51,Kodihalli,P,walk
2027-01-04 07:48:01,Kodihalli,P,flashing
2027-01-04 07:48:09,Kodihalli,P,red
2027-01-04 07:48:11,Kodihalli,A,green
2027-01-04 07:49:07,Kodihalli,A,amber
2027-01-04 07:49:10,Kodihalli,A,red
2027-01-04 07:49:12,Kodihalli,B,green
2027-01-04 07:49:34,Kodihalli,B,amber
2027-01-04 07:49:37,Kodihalli,B,red
2027-01-04 07:49:39,Kodihalli,P,walk
2027-01-04 07:49:49,Kodihalli,P,flashing
2027-01-04 07:49:57,Kodihalli,P,red
2027-01-04 07:49:59,Kodihalli,A,green
2027-01-04 07:51:08,Kodihalli,A,amber
2027-01-04 07:51:11,Kodihalli,A,red
2027-01-04 07:51:13,Kodihalli,B,green
2027-01-04 07:51:44,Kodihalli,B,amber
2027-01-04 07:51:47,Kodihalli,B,red
2027-01-04 07:51:49,Kodihalli,A,green
2027-01-04 07:53:08,Kodihalli,A,amber
2027-01-04 07:53:11,Kodihalli,A,red
2027-01-04 07:53:13,Kodihalli,B,green
2027-01-04 07:53:36,Kodihalli,B,amber
2027-01-04 07:53:39,Kodihalli,B,red
2027-01-04 07:53:41,Kodihalli,P,walk
2027-01-04 07:53:51,Kodihalli,P,flashing
2027-01-04 07:53:59,Kodihalli,P,red
2027-01-04 07:54:01,Kodihalli,A,green
2027-01-04 07:55:09,Kodihalli,A,amber
2027-01-04 07:55:12,Kodihalli,A,red
2027-01-04 07:55:14,Kodihalli,B,green
2027-01-04 07:55:39,Kodihalli,B,amber
2027-01-04 07:55:42,Kodihalli,B,red
2027-01-04 07:55:44,Kodihalli,P,walk
2027-01-04 07:55:54,Kodihalli,P,flashing
2027-01-04 07:56:02,Kodihalli,P,red
2027-01-04 07:56:04,Kodihalli,A,green
2027-01-04 07:57:10,Kodihalli,A,amber
2027-01-04 07:57:13,Kodihalli,A,red
2027-01-04 07:57:15,Kodihalli,B,green
2027-01-04 07:57:36,Kodihalli,B,amber
2027-01-04 07:57:39,Kodihalli,B,red
2027-01-04 07:57:41,Kodihalli,P,walk
2027-01-04 07:57:51,Kodihalli,P,flashing
2027-01-04 07:57:59,Kodihalli,P,red
2027-01-04 07:58:01,Kodihalli,A,green
2027-01-04 07:59:11,Kodihalli,A,amber
2027-01-04 07:59:14,Kodihalli,A,red
2027-01-04 07:59:16,Kodihalli,B,green
2027-01-04 07:59:41,Kodihalli,B,amber
2027-01-04 07:59:44,Kodihalli,B,red
2027-01-04 07:59:46,Kodihalli,A,green
2027-01-04 08:01:11,Kodihalli,A,amber
2027-01-04 08:01:14,Kodihalli,A,red
2027-01-04 08:01:16,Kodihalli,B,green
2027-01-04 08:01:51,Kodihalli,B,amber
2027-01-04 08:01:54,Kodihalli,B,red
2027-01-04 08:01:56,Kodihalli,P,walk
2027-01-04 08:02:06,Kodihalli,P,flashing
2027-01-04 08:02:14,Kodihalli,P,red
2027-01-04 08:02:16,Kodihalli,A,green
2027-01-04 08:03:12,Kodihalli,A,amber
2027-01-04 08:03:15,Kodihalli,A,red
2027-01-04 08:03:17,Kodihalli,B,green
2027-01-04 08:03:47,Kodihalli,B,amber
2027-01-04 08:03:50,Kodihalli,B,red
2027-01-04 08:03:52,Kodihalli,A,green
2027-01-04 08:05:12,Kodihalli,A,amber
2027-01-04 08:05:15,Kodihalli,A,red
2027-01-04 08:05:17,Kodihalli,B,green
2027-01-04 08:05:37,Kodihalli,B,amber
2027-01-04 08:05:40,Kodihalli,B,red
2027-01-04 08:05:42,Kodihalli,A,green
2027-01-04 08:07:13,Kodihalli,A,amber
2027-01-04 08:07:16,Kodihalli,A,red
2027-01-04 08:07:18,Kodihalli,B,green
2027-01-04 08:07:45,Kodihalli,B,amber
2027-01-04 08:07:48,Kodihalli,B,red
2027-01-04 08:07:50,Kodihalli,P,walk
2027-01-04 08:08:00,Kodihalli,P,flashing
2027-01-04 08:08:08,Kodihalli,P,red
2027-01-04 08:08:10,Kodihalli,A,green
2027-01-04 08:09:14,Kodihalli,A,amber
2027-01-04 08:09:17,Kodihalli,A,red
2027-01-04 08:09:19,Kodihalli,B,green
2027-01-04 08:09:41,Kodihalli,B,amber
2027-01-04 08:09:44,Kodihalli,B,red
2027-01-04 08:09:46,Kodihalli,A,green
2027-01-04 08:11:14,Kodihalli,A,amber
2027-01-04 08:11:17,Kodihalli,A,red
2027-01-04 08:11:19,Kodihalli,B,green
2027-01-04 08:11:49,Kodihalli,B,amber
2027-01-04 08:11:52,Kodihalli,B,red
2027-01-04 08:11:54,Kodihalli,P,walk
2027-01-04 08:12:04,Kodihalli,P,flashing
2027-01-04 08:12:12,Kodihalli,P,red
2027-01-04 08:12:14,Kodihalli,A,green
2027-01-04 08:13:15,Kodihalli,A,amber
2027-01-04 08:13:18,Kodihalli,A,red
2027-01-04 08:13:20,Kodihalli,B,green
2027-01-04 08:13:43,Kodihalli,B,amber
2027-01-04 08:13:46,Kodihalli,B,red
2027-01-04 08:13:48,Kodihalli,A,green
2027-01-04 08:15:16,Kodihalli,A,amber
2027-01-04 08:15:19,Kodihalli,A,red
2027-01-04 08:15:21,Kodihalli,B,green
2027-01-04 08:15:55,Kodihalli,B,amber
2027-01-04 08:15:58,Kodihalli,B,red
2027-01-04 08:16:00,Kodihalli,P,walk
2027-01-04 08:16:10,Kodihalli,P,flashing
2027-01-04 08:16:18,Kodihalli,P,red
2027-01-04 06:55:00,Manipal,A,green
2027-01-04 06:55:37,Manipal,A,amber
2027-01-04 06:55:40,Manipal,A,red
2027-01-04 06:55:42,Manipal,B,green
2027-01-04 06:56:02,Manipal,B,amber
2027-01-04 06:56:05,Manipal,B,red
2027-01-04 06:56:07,Manipal,A,green
2027-01-04 06:56:51,Manipal,A,amber
2027-01-04 06:56:54,Manipal,A,red
2027-01-04 06:56:56,Manipal,P,walk
2027-01-04 06:57:04,Manipal,P,flashing
2027-01-04 06:57:12,Manipal,P,red
2027-01-04 06:57:14,Manipal,A,green
2027-01-04 06:57:59,Manipal,A,amber
2027-01-04 06:58:02,Manipal,A,red
2027-01-04 06:58:04,Manipal,B,green
2027-01-04 06:58:29,Manipal,B,amber
2027-01-04 06:58:32,Manipal,B,red
2027-01-04 06:58:34,Manipal,P,walk
2027-01-04 06:58:42,Manipal,P,flashing
2027-01-04 06:58:50,Manipal,P,red
2027-01-04 06:58:52,Manipal,A,green
2027-01-04 06:59:12,Manipal,A,amber
2027-01-04 06:59:15,Manipal,A,red
2027-01-04 06:59:17,Manipal,B,green
2027-01-04 06:59:33,Manipal,B,amber
2027-01-04 06:59:36,Manipal,B,red
2027-01-04 06:59:38,Manipal,P,walk
2027-01-04 06:59:46,Manipal,P,flashing
2027-01-04 06:59:54,Manipal,P,red
2027-01-04 06:59:56,Manipal,A,green
2027-01-04 07:00:16,Manipal,A,amber
2027-01-04 07:00:19,Manipal,A,red
2027-01-04 07:00:21,Manipal,A,green
2027-01-04 07:01:50,Manipal,A,amber
2027-01-04 07:01:53,Manipal,A,red
2027-01-04 07:01:55,Manipal,B,green
2027-01-04 07:02:19,Manipal,B,amber
2027-01-04 07:02:22,Manipal,B,red
2027-01-04 07:02:24,Manipal,P,walk
2027-01-04 07:02:34,Manipal,P,flashing
2027-01-04 07:02:42,Manipal,P,red
2027-01-04 07:02:44,Manipal,A,green
2027-01-04 07:03:50,Manipal,A,amber
2027-01-04 07:03:53,Manipal,A,red
2027-01-04 07:03:55,Manipal,B,green
2027-01-04 07:04:18,Manipal,B,amber
2027-01-04 07:04:21,Manipal,B,red
2027-01-04 07:04:23,Manipal,P,walk
2027-01-04 07:04:33,Manipal,P,flashing
2027-01-04 07:04:41,Manipal,P,red
2027-01-04 07:04:43,Manipal,A,green
2027-01-04 07:05:50,Manipal,A,amber
2027-01-04 07:05:53,Manipal,A,red
2027-01-04 07:05:55,Manipal,B,green
2027-01-04 07:06:31,Manipal,B,amber
2027-01-04 07:06:34,Manipal,B,red
2027-01-04 07:06:36,Manipal,A,green
2027-01-04 07:07:50,Manipal,A,amber
2027-01-04 07:07:53,Manipal,A,red
2027-01-04 07:07:55,Manipal,B,green
2027-01-04 07:08:31,Manipal,B,amber
2027-01-04 07:08:34,Manipal,B,red
2027-01-04 07:08:36,Manipal,P,walk
2027-01-04 07:08:46,Manipal,P,flashing
2027-01-04 07:08:54,Manipal,P,red
2027-01-04 07:08:56,Manipal,A,green
2027-01-04 07:09:50,Manipal,A,amber
2027-01-04 07:09:53,Manipal,A,red
2027-01-04 07:09:55,Manipal,B,green
2027-01-04 07:10:24,Manipal,B,amber
2027-01-04 07:10:27,Manipal,B,red
2027-01-04 07:10:29,Manipal,P,walk
2027-01-04 07:10:39,Manipal,P,flashing
2027-01-04 07:10:47,Manipal,P,red
2027-01-04 07:10:49,Manipal,A,green
2027-01-04 07:11:50,Manipal,A,amber
2027-01-04 07:11:53,Manipal,A,red
2027-01-04 07:11:55,Manipal,B,green
2027-01-04 07:12:26,Manipal,B,amber
2027-01-04 07:12:29,Manipal,B,red
2027-01-04 07:12:31,Manipal,P,walk
2027-01-04 07:12:41,Manipal,P,flashing
2027-01-04 07:12:49,Manipal,P,red
2027-01-04 07:12:51,Manipal,A,green
2027-01-04 07:13:50,Manipal,A,amber
2027-01-04 07:13:53,Manipal,A,red
2027-01-04 07:13:55,Manipal,B,green
2027-01-04 07:14:23,Manipal,B,amber
2027-01-04 07:14:26,Manipal,B,red
2027-01-04 07:14:28,Manipal,P,walk
2027-01-04 07:14:38,Manipal,P,flashing
2027-01-04 07:14:46,Manipal,P,red
2027-01-04 07:14:48,Manipal,A,green
2027-01-04 07:15:50,Manipal,A,amber
2027-01-04 07:15:53,Manipal,A,red
2027-01-04 07:15:55,Manipal,B,green
2027-01-04 07:16:18,Manipal,B,amber
2027-01-04 07:16:21,Manipal,B,red
2027-01-04 07:16:23,Manipal,P,walk
2027-01-04 07:16:33,Manipal,P,flashing
2027-01-04 07:16:41,Manipal,P,red
2027-01-04 07:16:43,Manipal,A,green
2027-01-04 07:17:50,Manipal,A,amber
2027-01-04 07:17:53,Manipal,A,red
2027-01-04 07:17:55,Manipal,B,green
2027-01-04 07:18:31,Manipal,B,amber
2027-01-04 07:18:34,Manipal,B,red
2027-01-04 07:18:36,Manipal,A,green
2027-01-04 07:19:50,Manipal,A,amber
2027-01-04 07:19:53,Manipal,A,red
2027-01-04 07:19:55,Manipal,B,green
2027-01-04 07:20:26,Manipal,B,amber
2027-01-04 07:20:29,Manipal,B,red
2027-01-04 07:20:31,Manipal,P,walk
2027-01-04 07:20:41,Manipal,P,flashing
2027-01-04 07:20:49,Manipal,P,red
2027-01-04 07:20:51,Manipal,A,green
2027-01-04 07:21:50,Manipal,A,amber
2027-01-04 07:21:53,Manipal,A,red
2027-01-04 07:21:55,Manipal,B,green
2027-01-04 07:22:18,Manipal,B,amber
2027-01-04 07:22:21,Manipal,B,red
2027-01-04 07:22:23,Manipal,A,green
2027-01-04 07:23:50,Manipal,A,amber
2027-01-04 07:23:53,Manipal,A,red
2027-01-04 07:23:55,Manipal,B,green
2027-01-04 07:24:21,Manipal,B,amber
2027-01-04 07:24:24,Manipal,B,red
2027-01-04 07:24:26,Manipal,P,walk
2027-01-04 07:24:36,Manipal,P,flashing
2027-01-04 07:24:44,Manipal,P,red
2027-01-04 07:24:46,Manipal,A,green
2027-01-04 07:25:50,Manipal,A,amber
2027-01-04 07:25:53,Manipal,A,red
2027-01-04 07:25:55,Manipal,B,green
2027-01-04 07:26:26,Manipal,B,amber
2027-01-04 07:26:29,Manipal,B,red
2027-01-04 07:26:31,Manipal,P,walk
2027-01-04 07:26:41,Manipal,P,flashing
2027-01-04 07:26:49,Manipal,P,red
2027-01-04 07:26:51,Manipal,A,green
2027-01-04 07:27:50,Manipal,A,amber
2027-01-04 07:27:53,Manipal,A,red
2027-01-04 07:27:55,Manipal,B,green
2027-01-04 07:28:15,Manipal,B,amber
2027-01-04 07:28:18,Manipal,B,red
2027-01-04 07:28:20,Manipal,P,walk
2027-01-04 07:28:30,Manipal,P,flashing
2027-01-04 07:28:38,Manipal,P,red
2027-01-04 07:28:40,Manipal,A,green
2027-01-04 07:29:50,Manipal,A,amber
2027-01-04 07:29:53,Manipal,A,red
2027-01-04 07:29:55,Manipal,B,green
2027-01-04 07:30:29,Manipal,B,amber
2027-01-04 07:30:32,Manipal,B,red
2027-01-04 07:30:34,Manipal,A,green
2027-01-04 07:31:50,Manipal,A,amber
2027-01-04 07:31:53,Manipal,A,red
2027-01-04 07:31:55,Manipal,B,green
2027-01-04 07:32:27,Manipal,B,amber
2027-01-04 07:32:30,Manipal,B,red
2027-01-04 07:32:32,Manipal,P,walk
2027-01-04 07:32:42,Manipal,P,flashing
2027-01-04 07:32:50,Manipal,P,red
2027-01-04 07:32:52,Manipal,A,green
2027-01-04 07:33:50,Manipal,A,amber
2027-01-04 07:33:53,Manipal,A,red
2027-01-04 07:33:55,Manipal,B,green
2027-01-04 07:34:18,Manipal,B,amber
2027-01-04 07:34:21,Manipal,B,red
2027-01-04 07:34:23,Manipal,A,green
2027-01-04 07:35:50,Manipal,A,amber
2027-01-04 07:35:53,Manipal,A,red
2027-01-04 07:35:55,Manipal,B,green
2027-01-04 07:36:29,Manipal,B,amber
2027-01-04 07:36:32,Manipal,B,red
2027-01-04 07:36:34,Manipal,P,walk
2027-01-04 07:36:44,Manipal,P,flashing
2027-01-04 07:36:52,Manipal,P,red
2027-01-04 07:36:54,Manipal,A,green
2027-01-04 07:41:10,Manipal,A,amber
2027-01-04 07:41:13,Manipal,A,red
2027-01-04 07:41:15,Manipal,B,green
2027-01-04 07:42:34,Manipal,B,amber
2027-01-04 07:42:37,Manipal,B,red
2027-01-04 07:42:39,Manipal,A,green
2027-01-04 07:45:20,Manipal,A,amber
2027-01-04 07:45:23,Manipal,A,red
2027-01-04 07:45:25,Manipal,B,green
2027-01-04 07:46:53,Manipal,B,amber
2027-01-04 07:46:56,Manipal,B,red
2027-01-04 07:46:58,Manipal,P,walk
2027-01-04 07:47:07,Manipal,P,flashing
2027-01-04 07:47:11,Manipal,P,red
2027-01-04 07:47:13,Manipal,A,green
2027-01-04 07:51:51,Manipal,A,amber
2027-01-04 07:51:54,Manipal,A,red
2027-01-04 07:51:56,Manipal,B,green
2027-01-04 07:53:41,Manipal,B,amber
2027-01-04 07:53:44,Manipal,B,red
2027-01-04 07:53:46,Manipal,A,green
2027-01-04 07:57:28,Manipal,A,amber
2027-01-04 07:57:31,Manipal,A,red
2027-01-04 07:57:33,Manipal,B,green
2027-01-04 07:59:08,Manipal,B,amber
2027-01-04 07:59:11,Manipal,B,red
2027-01-04 07:59:13,Manipal,A,green
2027-01-04 07:59:50,Manipal,A,amber
2027-01-04 07:59:53,Manipal,A,red
2027-01-04 07:59:55,Manipal,B,green
2027-01-04 08:00:15,Manipal,B,amber
2027-01-04 08:00:18,Manipal,B,red
2027-01-04 08:00:20,Manipal,A,green
2027-01-04 08:01:50,Manipal,A,amber
2027-01-04 08:01:53,Manipal,A,red
2027-01-04 08:01:55,Manipal,B,green
2027-01-04 08:02:20,Manipal,B,amber
2027-01-04 08:02:23,Manipal,B,red
2027-01-04 08:02:25,Manipal,P,walk
2027-01-04 08:02:35,Manipal,P,flashing
2027-01-04 08:02:43,Manipal,P,red
2027-01-04 08:02:45,Manipal,A,green
2027-01-04 08:03:50,Manipal,A,amber
2027-01-04 08:03:53,Manipal,A,red
2027-01-04 08:03:55,Manipal,B,green
2027-01-04 08:04:16,Manipal,B,amber
2027-01-04 08:04:19,Manipal,B,red
2027-01-04 08:04:21,Manipal,P,walk
2027-01-04 08:04:31,Manipal,P,flashing
2027-01-04 08:04:39,Manipal,P,red
2027-01-04 08:04:41,Manipal,A,green
2027-01-04 08:05:50,Manipal,A,amber
2027-01-04 08:05:53,Manipal,A,red
2027-01-04 08:05:55,Manipal,B,green
2027-01-04 08:06:19,Manipal,B,amber
2027-01-04 08:06:22,Manipal,B,red
2027-01-04 08:06:24,Manipal,A,green
2027-01-04 08:07:50,Manipal,A,amber
2027-01-04 08:07:53,Manipal,A,red
2027-01-04 08:07:55,Manipal,B,green
2027-01-04 08:08:17,Manipal,B,amber
2027-01-04 08:08:20,Manipal,B,red
2027-01-04 08:08:22,Manipal,P,walk
2027-01-04 08:08:32,Manipal,P,flashing
2027-01-04 08:08:40,Manipal,P,red
2027-01-04 08:08:42,Manipal,A,green
2027-01-04 08:09:50,Manipal,A,amber
2027-01-04 08:09:53,Manipal,A,red
2027-01-04 08:09:55,Manipal,B,green
2027-01-04 08:10:19,Manipal,B,amber
2027-01-04 08:10:22,Manipal,B,red
2027-01-04 08:10:24,Manipal,A,green
2027-01-04 08:11:50,Manipal,A,amber
2027-01-04 08:11:53,Manipal,A,red
2027-01-04 08:11:55,Manipal,B,green
2027-01-04 08:12:16,Manipal,B,amber
2027-01-04 08:12:19,Manipal,B,red
2027-01-04 08:12:21,Manipal,P,walk
2027-01-04 08:12:31,Manipal,P,flashing
2027-01-04 08:12:39,Manipal,P,red
2027-01-04 08:12:41,Manipal,A,green
2027-01-04 08:13:50,Manipal,A,amber
2027-01-04 08:13:53,Manipal,A,red
2027-01-04 08:13:55,Manipal,B,green
2027-01-04 08:14:22,Manipal,B,amber
2027-01-04 08:14:25,Manipal,B,red
2027-01-04 08:14:27,Manipal,P,walk
2027-01-04 08:14:37,Manipal,P,flashing
2027-01-04 08:14:45,Manipal,P,red
2027-01-04 08:14:47,Manipal,A,green
2027-01-04 08:15:50,Manipal,A,amber
2027-01-04 08:15:53,Manipal,A,red
2027-01-04 08:15:55,Manipal,B,green
2027-01-04 08:16:18,Manipal,B,amber
2027-01-04 08:16:21,Manipal,B,red
2027-01-04 08:16:23,Manipal,P,walk
2027-01-04 08:16:33,Manipal,P,flashing
2027-01-04 08:16:41,Manipal,P,red
