pharmacy Central 9
pharmacy Village 1

order Central 9
order Village 1
deliver A 4

order Central 50  # far more than its usual 9
order Village 1
deliver B 4
