# A file is missing from listings while another device compacts.
devices phone laptop
write phone list milk
sync phone
write phone plan hike
sync phone
write phone idea "a boat"
sync phone

hide changes/phone/2
compact laptop
report

unhide
compact laptop
