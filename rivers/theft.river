# Somebody pumps 500 L above Mill in hour 2, while Mill's radio is off.
hours 4
patience 1
gauge Dam tolerance 10
gauge Mill tolerance 10 from Dam 1
gauge Farm tolerance 10 from Mill 1
flow Dam 2000
withdraw Mill 100
leak Mill 500 hours 2
radio-off Mill hours 2-4
