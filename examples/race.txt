# Two devices compact the same changes at once, and one crashes while it's deleting.
devices phone laptop
write phone list "milk, eggs"
sync phone
write laptop plan "hike on Sunday"
sync laptop
sync phone

start compact phone laptop
step phone 3     # it lists, puts its snapshot and reads it back
step laptop 4    # so does the laptop, which lists again and sees both snapshots
step phone 2     # the phone sees both too, and deletes one file
crash phone
finish laptop

devices tablet   # a new device gets everything from what's left
sync tablet
