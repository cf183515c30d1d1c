# A conflict, on storage that lags and fails. Try it with --trace and other seeds.
devices phone laptop tablet
faults 40
lag 0 20
write phone list milk
write laptop list eggs
write tablet plan hike
compact phone laptop tablet
delete tablet plan
compact phone laptop tablet
report

calm
sync phone laptop tablet
wait 100
compact phone laptop tablet
