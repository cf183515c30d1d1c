devices phone laptop
write phone list "milk\neggs"
sync phone
sync laptop

# Each changes a different line, and the laptop's upload is cut short.
write phone list "oat milk\neggs"
write laptop list "milk\n6 eggs"
fault laptop put tear
sync laptop
report

compact phone
sync laptop
