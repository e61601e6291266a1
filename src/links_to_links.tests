// The staff make links that lead to an album's link, and not straight to a photo.
import server/scenarios { wait }
import ./testing/samples/photos_in_a_folder { sample }
import ./testing/staff { add_photo, album, note, text_of }

test "a link to another album's link doesn't tag the next photo to get that name" with scenarios {
  sample.in_each_mode(mode => {
    staff.make_link("albums/Forts/bay.jpg", "/here/L/albums/Beaches/bay.jpg")
    wait(1s)
    add_photo("new/x/bay.jpg", "beach")
    staff.write("photos/new/bay.jpg.txt", "tags: beach\nuntil: 2027-02-28\n")
    mode.settle()
    expect text_of("photos/new/x/bay.jpg.txt") == "tags: beach\n" and album("Forts") == "fort.jpg"
    expect note("Forts").contains("The link bay.jpg was removed")
  })
}

// What happens to the photo that the links lead to.
type Fate = stays | moves | is_untagged

test "a link by way of other links only ever tags the photo that it first led to" with scenarios {
  set_time_limit(120s)
  sample.in_each_mode(mode => {
    staff.make_link("albums/Forts/a.jpg", "{each("..", "/here/L/albums")}/Beaches/bay.jpg")
    if each(false, true) {
      staff.make_link("albums/Forts/b.jpg", each("a.jpg", "./a.jpg"))
    }

    wait(1s)
    add_photo("new/x/bay.jpg", "beach")
    fate = each(Fate.all)
    if fate is :is_untagged { staff.write("photos/new/bay.jpg.txt", "tags: print\n") }
    if fate is :moves {
      for suffix in ["", ".txt"] {
        staff.move("photos/new/bay.jpg{suffix}", "photos/old.jpg{suffix}")
      }
    }

    mode.settle()
    expect text_of("photos/new/x/bay.jpg.txt") == "tags: beach\n"
    expect album("Forts") == if fate is :stays { "a.jpg>new/bay.jpg fort.jpg" } else { "fort.jpg" }
  })
}
