
245448781 8258 12 2 4580
