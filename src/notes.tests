// The notes are read after the real main has failed to do what they're about.
import server/scenarios { wait }
import ./board { all_beaches, in_each_mode }
import ./staff { album, note, text_of }

test "a note doesn't say that a file has been moved until it has" with scenarios {
  in_each_mode(mode => {
    staff.write("albums/Beaches.set-aside", "in the way")
    staff.write("albums/Beaches/real.jpg", "pixels")
    if mode is :watching { wait(1m) } else { expect staff.run_once().exit_code == 1 }
    expect album("Beaches").contains("real.jpg!")
    expect text_of("problems.txt").contains("albums/Beaches.set-aside")
    expect note("Beaches").count("real.jpg") == 1 and not note("Beaches").contains("moved")

    staff.remove("albums/Beaches.set-aside")
    mode.settle()
    expect album("Beaches") == all_beaches and not staff.exists("problems.txt")
    expect text_of("albums/Beaches.set-aside/real.jpg") == "pixels"
    expect note("Beaches").count("real.jpg") == 1
    expect note("Beaches").contains("has been moved to albums/Beaches.set-aside")
  })
}
