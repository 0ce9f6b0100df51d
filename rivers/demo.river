# A dam releases water for a trader at Ferry, and some of it goes missing on the way.
hours 12

gauge Dam   tolerance 500
gauge Alder tolerance 200
gauge Mill  tolerance 600 from Dam 2 from Alder 1
gauge Weir  tolerance 600 from Mill 1
gauge Ferry tolerance 700 from Weir 2

flow Dam   100000
flow Alder  30000
release Dam 60000 hours 2-4

withdraw Mill  8000
withdraw Weir  5000 hours 4-8
withdraw Ferry 12000 hours 6-

# Somebody pumps above Mill while its radio is down. Weir blames the whole stretch from the dam,
# until Mill's readings come in and place the loss.
leak Mill 9000 hours 4-6
radio-off Mill hours 4-9

# Weir's meter fails outright, so this loss can never be placed above or below it.
leak Ferry 4000 hours 10-11
meter-off Weir hours 9

drop 10%
repeat 10%
