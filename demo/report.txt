glucose (lot G-101): stopped
  Released
    S1  5.4
    S2  7.9
  To be rerun
    S3  6.2  a control failed while it was waiting
    S4  4.8  measured while the assay was stopped
  Failed controls
    control 6  high  16.2  +2.40 SD  broke 1-2s, 2-2s
  Warnings
    control 5  low  5.5  +2.50 SD  broke 1-2s
  Next steps
    1. Recalibrate, or change to a reagent lot that hasn't failed. Repeating the control isn't enough.
    2. Pass the low control with no warning.
    3. Pass the high control with no warning.
    4. Rerun S3, S4.
    5. Pass the low control with no warning.
    6. Pass the high control with no warning.

protein: warned
  Waiting
    S1  0.64
  Warnings
    control 2  albumin  1.11  +2.20 SD  broke 1-2s
  Next steps
    1. Pass the albumin control with no warning.
