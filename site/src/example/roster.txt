Amara Okafor, Judge, all
Dana Whitfield, Plaintiff's counsel, 26-CV-0113; 26-CV-0127
Maria Ortiz, Defendant, 26-CV-0113, (555) 010-4477
Sofía Marín, Interpreter, 26-CV-0113
Robert Baptiste, Defendant, 26-CV-0127
Linh Nguyen, Plaintiff, 26-SC-0348
Greg Castle, Defendant, 26-SC-0348, Castle Auto Front Desk
Alma Reyes, Witness, 26-SC-0348
Leon Park, Plaintiff, 26-SC-0352
Tunde Adeyemi, Defendant, 26-SC-0352
Erin Doyle, Petitioner, 26-FA-0071
Priya Raman, Petitioner's counsel, 26-FA-0071
Patrick Doyle, Respondent, 26-FA-0071, (555) 010-8162
