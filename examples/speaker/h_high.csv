MHz,dBuV
400,31
600,27
800,29.5
1000,22
