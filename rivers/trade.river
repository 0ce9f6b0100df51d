# A release and an order, with a theft on their way and a meter that fails.
hours 8
gauge Dam tolerance 50
gauge Mill tolerance 50 from Dam 1
gauge Farm tolerance 50 from Mill 2
flow Dam 1000
release Dam 1500 hours 1-5
order Ann 500 from Dam to Farm hours 4-8
leak Mill 300 hours 3
leak Farm 600 hours 6
meter-off Farm hours 7
