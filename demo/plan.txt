assay glucose
  level low   mean 5.0   sd 0.2
  level high  mean 15.0  sd 0.5
  warn 1-2s
  reject 1-3s 2-2s R-4s 4-1s 10x

assay protein
  level albumin  mean 1.00  sd 0.05
  warn 1-2s 7T
  reject 1-3s 2of3-2s
