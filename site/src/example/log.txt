08:54:10 Judge Amara Okafor joined the meeting
08:55:32 Dana Whitfield joined the waiting room
08:57:05 +1 555 010 4477 joined the waiting room
08:58:41 iPad (2) joined the waiting room
09:00:15 Dana Whitfield was admitted
09:01:02 iPad (2) was admitted
09:01:48 iPad (2) renamed to Sofía Marín - Interpreter
09:03:20 +1 555 010 4477 was admitted
09:08:12 Dana Whitfield's iPhone joined the waiting room
09:08:30 Dana Whitfield's iPhone was admitted
09:09:44 +1 555 010 4477 left (network error)
09:10:31 +1 555 010 4477 rejoined
09:12:06 Dana Whitfield left (network error)
09:13:50 Dana Whitfield rejoined
09:14:09 +1 555 010 4477 left (network error)
09:14:27 +1 555 010 4477 rejoined
09:16:55 Bobby's Galaxy joined the waiting room
09:17:40 +1 555 010 4477 left (network error)
09:19:02 +1 555 010 4477 rejoined
09:19:30 Dana Whitfield's iPhone left
09:21:25 +1 555 010 4477 left
09:21:58 Sofía Marín - Interpreter left
09:24:14 Linh Nguyen joined the waiting room
09:26:10 Bobby's Galaxy was admitted
09:28:03 Bobby's Galaxy left (network error)
09:28:29 Bobby's Galaxy rejoined
09:29:47 Castle Auto Front Desk joined the waiting room
09:31:20 Bobby's Galaxy left
09:31:36 Dana Whitfield left
09:32:15 Castle Auto Front Desk was admitted
09:38:52 Linh Nguyen left the waiting room
09:39:21 Linh Nguyen joined the waiting room
09:44:30 Castle Auto Front Desk left
09:45:08 Leon Park joined the waiting room
09:46:12 Leon Park was admitted
09:47:45 Call-in User_3 joined the waiting room
09:48:20 Call-in User_3 was admitted
09:49:33 Priya Raman joined the waiting room
09:50:40 Call-in User_3 left
09:51:17 Leon Park was moved to the waiting room
09:51:49 Linh Nguyen left the waiting room
09:52:04 Erin Doyle joined the waiting room
09:52:26 Priya Raman was admitted
09:52:26 Erin Doyle was admitted
09:53:38 1555****162 joined the waiting room
09:53:55 1555****162 was admitted
09:57:21 Erin Doyle left (network error)
09:57:36 Erin Doyle rejoined
09:59:02 1555****162 left (network error)
10:01:10 Erin Doyle left (network error)
10:01:52 Erin Doyle rejoined
10:03:47 1555****162 joined the waiting room
10:04:05 1555****162 was admitted
10:08:31 1555****162 left
10:08:44 Erin Doyle left
10:08:58 Priya Raman left
10:09:25 Leon Park was admitted
10:12:16 Leon Park left (network error)
10:12:49 Leon Park rejoined
10:16:20 Leon Park left
10:17:00 Meeting ended
