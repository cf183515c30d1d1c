# Two devices compact the same changes at once, and one crashes while it's deleting.
devices phone laptop
write phone list "milk, eggs"
sync phone
write laptop plan "hike on Sunday"
sync laptop
sync phone

start compact phone laptop
step phone       # it lists, and sees no snapshot to reuse
step laptop 3    # nor does the laptop, which puts its own and reads it back
step phone 3     # so does the phone, which lists again and sees both snapshots
step laptop 2    # the laptop sees both too, and deletes one file
crash laptop
finish phone

devices tablet   # a new device gets everything from what's left
sync tablet
