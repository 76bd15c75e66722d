// Bad inputs, and the options on the names and folders that the recovery made.
import server/scenarios { CommandResult, run_command, write_file }
import ../main { with_heap, with_sample }

test "bad input stops the survey with 2" with scenarios {
  with_sample(() => {
    expect run_command("list.csv nowhere")
      == CommandResult { exit_code: 2, stderr: "survey: \"nowhere\": no such file or folder\n" }
    write_file("list.csv", "path,size\na,1\na,2\n")
    expect run_command("list.csv heap") == CommandResult {
      exit_code: 2,
      stderr: "survey: inventory line 3: the path is already in the inventory\n",
    }
  })
}

test "an unknown column gets a warning" with scenarios {
  with_sample(() => {
    write_file("list.csv", "path,size,chksum\n")
    expect run_command("list.csv heap").stderr == "survey: ignoring the inventory's column chksum\n"
  })
}

test "the archivist can say which names and folders the recovery made" with scenarios {
  with_sample(() => {
    write_file("list.csv", "path,size\nx/0900,1\nx/1000,1\ny/a,2\nz/b,3\n")
    write_file("odd/7/1000", "a")
    write_file("odd/dir1/carved_a", "ab")
    write_file("odd/dir1/8", "abc")
    expect run_command("list.csv odd").stdout.starts_with("Recovered files: 1 identified")
    expect run_command("list.csv odd --inner-names --nameless 'carved_*' --container 'dir*'").stdout
      .starts_with("Recovered files: 3 identified")
  })
}

test "a container doesn't take the entry of a folder with its name" with scenarios {
  with_heap("path,size\nmisc/a,3\nother/a,3\nz,4\n", [("misc/1", "zzzz"), ("2/3", "aaa")], () => {
    expect run_command("list.csv heap --container misc").stdout
      .contains("\n2/3 may be\n    ? misc/a  (same size)\n    ? other/a  (same size)\n")
  })
}
