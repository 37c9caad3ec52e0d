
2883466462 8315 11 2 2841
