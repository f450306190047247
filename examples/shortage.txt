# A made-up shortage of one medicine, over twelve weekly rounds.

pharmacy Central 40
pharmacy Harbor 24
pharmacy Station 12
pharmacy Village 3
pharmacy Hillside 2
pharmacy Island 1

# Supply is normal, and six cartons are kept for urgent needs.
reserve 6
order Central 40
order Harbor 24
order Station 12
order Village 3
order Hillside 2
order Island 1
deliver W01 88

order Central 40
order Harbor 24
order Station 12
order Village 3
order Hillside 2
order Island 1
deliver W02 82

# The factory closes a line.
order Central 40
order Harbor 24
order Station 12
order Village 3
order Hillside 2
order Island 1
deliver W03 30

# Harbor starts to order four times what it needs.
order Central 40
order Harbor 96
order Station 12
order Village 3
order Hillside 2
order Island 1
deliver W04 24

order Central 40
order Harbor 96
order Station 12
order Village 3
order Hillside 2
order Island 1
deliver W05 19

# Village has a patient who can't wait.
order Central 40
order Harbor 96
order Station 12
order Village 3
order Hillside 2
order Island 1
urgent Village 2
deliver W06 21

order Central 40
order Harbor 96
order Station 12
order Village 3
order Hillside 2
order Island 1
deliver W07 16

# Week 6's lot turns out to be faulty.
recall W06
order Central 40
order Harbor 96
order Station 12
order Village 3
order Hillside 2
order Island 1
deliver W08 27

# Station finds another supplier for most of its back order.
cancel Station keep 10
order Central 40
order Harbor 96
order Station 12
order Village 3
order Hillside 2
order Island 1
deliver W09 18

order Central 40
order Harbor 96
order Station 12
order Village 3
order Hillside 2
order Island 1
deliver W10 23

# Supply begins to recover.
order Central 40
order Harbor 96
order Station 12
order Village 3
order Hillside 2
order Island 1
deliver W11 35

order Central 40
order Harbor 96
order Station 12
order Village 3
order Hillside 2
order Island 1
deliver W12 48
