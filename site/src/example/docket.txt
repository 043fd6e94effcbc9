9:05-9:21, 26-CV-0113, Hale Properties v. Ortiz
9:23-9:31, 26-CV-0127, Hale Properties v. Baptiste
9:33-9:44, 26-SC-0348, Nguyen v. Castle Auto Repair
9:47-9:51, 26-SC-0352, Park v. Adeyemi
9:54-10:08, 26-FA-0071, In re Marriage of Doyle
10:10-10:16, 26-SC-0352
