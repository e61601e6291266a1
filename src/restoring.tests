// The library is backed up and restored, while the real main is watching and between its runs.
import server/scenarios
import ./coast { changed_files, in_each_mode }
import ./staff { Chore, album, text_of }

fn edit_list(was: Str, now: Str) {
  staff.write("albums.txt", text_of("albums.txt").replace(was, now))
}

const expired = "tags: beach, print\nuntil: 2020-01-01\n"

test "after a chore, a finished album goes, and a faulty one drops expired photos" with scenarios {
  in_each_mode(mode => {
    chore = each(Chore.all)
    chore.run()
    edit_list("Forts = fort\n", "")
    mode.settle()
    expect album("Forts") == "(missing)" and not staff.exists("problems.txt")

    edit_list("Beaches = beach\n", "Beaches = beach and\n")
    mode.settle_with_problems()
    chore.run()
    staff.write("photos/bay.jpg.txt", expired)
    mode.settle_with_problems()
    expect album("Beaches") == "cove.jpg"
    expect text_of("problems.txt") == "albums.txt, line 1: a tag is missing\n"
    expect changed_files() == ["bay.jpg.txt"] and text_of("photos/bay.jpg.txt") == expired
  })
}
