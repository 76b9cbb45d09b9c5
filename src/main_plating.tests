// Runs the whole program on files that have comments about plating.
import server/scenarios { CommandResult }
import ./main { convert, convert_verbatim, output, with_program }

test "comments stay with their tools, even if the file is converted again" with scenarios {
  with_program(() => {
    header = "M48 METRIC ;TYPE=PLATED T1C0.8 ;TYPE=NON_PLATED T2C3.2 %"
    run = convert("{header} T1 X1.0Y1.0 X3.54 T2 X5.0Y5.0 M30")
    expect run == CommandResult {
      stdout: """
        Convention: mm (declared by the file)

        tool   diameter (mm)  holes
        T01    0.800              2
        T02    3.200              1
        total                     3

        Declared:        METRIC (line 2)
        Board:           not given
        Mounting holes:  not given
        Pitches:         the common ones

        convention  drills (mm)  span (mm)  mounts  at a pitch  fails
        mm          0.8 to 3.2   4 x 4      -       1 of 1      nothing

        """,
    }

    first = output()
    expect first.contains("\n;TYPE=PLATED\nT01C0.800\n;TYPE=NON_PLATED\nT02C3.200\n")
    expect convert_verbatim(first)
      == CommandResult { stdout: run.stdout.replace("(line 2)", "(line 3)") }
    expect output() == first
  })
}

test "unplated holes aren't left under an earlier comment that says plated" with scenarios {
  with_program(() => {
    header = "M48 METRIC ;TYPE=PLATED T1C0.8 T2C3.2 %"
    text = "{header} T1 X1.0Y1.0 ;TYPE=NON_PLATED T2 X5.0Y5.0 M30"
    run = convert(text)
    expect run.exit_code == 0
    expect output().contains("\nMETRIC\nT01C0.800\nT02C3.200\n%\n")
    lost = "this comment about plating isn't kept with its holes"
    expect run.stdout.contains("\n\nWarning: line 3: {lost}\nWarning: line 9: {lost}\n\n")
  })
}

test "a tool that's marked in the header and sized in the body isn't marked the other way"
    with scenarios {
  with_program(() => {
    header = "M48 METRIC ;TYPE=PLATED T1F200S65 ;TYPE=NON_PLATED T2F200S65 %"
    expect convert("{header} T1C0.8 X1.0Y1.0 T2C3.2 X5.0Y5.0 M30") == CommandResult {
      stdout: """
        Convention: mm (declared by the file)

        tool   diameter (mm)  holes
        T01    0.800              1
        T02    3.200              1
        total                     2

        Warning: line 3: this comment about plating isn't kept with its holes
        Warning: line 5: this comment about plating isn't kept with its holes

        Declared:        METRIC (line 2)
        Board:           not given
        Mounting holes:  not given
        Pitches:         the common ones

        convention  drills (mm)  span (mm)  mounts  at a pitch  fails
        mm          0.8 to 3.2   4 x 4      -       0 of 0      nothing

        """,
    }

    expect not output().has(';')
  })
}

test "a tool that's named under a comment before the first hole isn't marked the other way"
    with scenarios {
  with_program(() => {
    header = "M48 METRIC ;TYPE=PLATED T1C0.8 T2C3.2 %"
    expect convert("{header} ;TYPE=NON_PLATED T3C4.0 X1.0Y1.0 T2 X5.0Y5.0 M30") == CommandResult {
      stdout: """
        Convention: mm (declared by the file)

        tool   diameter (mm)  holes
        T01    0.800              0
        T02    3.200              1
        T03    4.000              1
        total                     2

        Warning: line 3: this comment about plating isn't kept with its holes
        Warning: line 7: this comment about plating isn't kept with its holes

        Declared:        METRIC (line 2)
        Board:           not given
        Mounting holes:  not given
        Pitches:         the common ones

        convention  drills (mm)  span (mm)  mounts  at a pitch  fails
        mm          3.2 to 4     4 x 4      -       0 of 0      nothing

        """,
    }

    expect not output().has(';')
  })
}

test "a given tool's plated holes aren't listed under a comment that says unplated" with scenarios {
  with_program(() => {
    header = "M48 METRIC ;TYPE=PLATED T1F200 ;TYPE=NON_PLATED T2C3.2 %"
    run = convert("{header} T1 X1.0Y1.0 T2 X5.0 M30", "--tool T1=0.8mm")
    expect run.exit_code == 0
    expect output().contains("\nMETRIC\nT02C3.200\nT01C0.800\n%\n")
    lost = "this comment about plating isn't kept with its holes"
    expect run.stdout.contains("\n\nWarning: line 3: {lost}\nWarning: line 5: {lost}\n\n")
  })
}

test "PTH, and a message that says not to plate, are free text about plating" with scenarios {
  with_program(() => {
    header = "M48\nMETRIC\n;TEMPLATE DEPTH 1.6\n;TYPE=NON_PLATED\nT1C3.2\n;PTH\nT2C0.8\n%\n"
    text = "{header}T2\nX1.0Y1.0\nM47,DO NOT PLATE\nT1\nX5.0Y5.0\nM30\n"
    expect convert_verbatim(text) == CommandResult {
      stdout: """
        Convention: mm (declared by the file)

        tool   diameter (mm)  holes
        T01    3.200              1
        T02    0.800              1
        total                     2

        Warning: line 4: this comment about plating isn't kept with its holes
        Warning: line 6: this comment about plating isn't kept with its holes
        Warning: line 11: this comment about plating isn't kept with its holes

        Declared:        METRIC (line 2)
        Board:           not given
        Mounting holes:  not given
        Pitches:         the common ones

        convention  drills (mm)  span (mm)  mounts  at a pitch  fails
        mm          0.8 to 3.2   4 x 4      -       0 of 0      nothing

        """,
    }

    expect not output().has(';')
  })
}
