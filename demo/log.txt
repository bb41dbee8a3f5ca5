lot glucose G-101
control glucose low 5.1
control glucose high 14.8
sample glucose S1 5.4
sample glucose S2 7.9
control glucose low 4.9
control glucose high 15.2   # This releases S1 and S2.
sample glucose S3 6.2
control glucose low 5.5     # One high control is a warning.
control glucose high 16.2   # Two in a row are a failure.
control glucose high 15.0   # A good repeat doesn't erase it.
sample glucose S4 4.8

control protein albumin 1.02
sample protein S1 0.64
control protein albumin 1.11
