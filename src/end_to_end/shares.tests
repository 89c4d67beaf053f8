// The list of shares.
import server/scenarios { CommandResult, read_file, run_command }
import ../main { shares_with_links, with_tool, write_links, write_records }

test "the shares are listed for the whole country, and then for each region" with scenarios {
  expected = """
    region,old_code,new_code,records,all_records,share,basis
    ,15,10,12,12,1.0000,direct
    ,52,47,10,16,0.6250,national
    ,52,95,6,16,0.3750,national
    ,55,47,10,10,1.0000,direct
    North,15,10,12,12,1.0000,direct
    North,52,47,9,12,0.7500,regional
    North,52,95,3,12,0.2500,regional
    North,55,47,10,10,1.0000,direct
    South,15,10,12,12,1.0000,direct
    South,52,47,10,16,0.6250,national
    South,52,95,6,16,0.3750,national
    South,55,47,10,10,1.0000,direct

    """

  with_tool(() => {
    expect run_command("shares -d dual") == CommandResult { stdout: expected }
    expect run_command("shares -d dual -o new") == CommandResult {}
    expect read_file("new") == expected
  })
}

test "--min-records decides each share's basis" with scenarios {
  with_tool(() => {
    write_records("S,52,47,1\nS,52,95,2\nS,15,10,3\nN,52,47,3\nN,52,95,1\nN,60,49,4\n")
    expect run_command("shares --dual dual --min-records 4") == CommandResult {
      stdout: """
        region,old_code,new_code,records,all_records,share,basis
        ,15,10,3,3,1.0000,thin
        ,52,47,4,7,0.5714,national
        ,52,95,3,7,0.4286,national
        ,60,49,4,4,1.0000,direct
        N,15,10,3,3,1.0000,thin
        N,52,47,3,4,0.7500,regional
        N,52,95,1,4,0.2500,regional
        N,60,49,4,4,1.0000,direct
        S,15,10,3,3,1.0000,thin
        S,52,47,4,7,0.5714,national
        S,52,95,3,7,0.4286,national
        S,60,49,4,4,1.0000,direct

        """,
    }
  })
}

test "a share that's just halfway is rounded up" with scenarios {
  with_tool(() => {
    write_records("N,52,47,39\nN,52,95,120\nN,52,96,1\n")
    expect run_command("shares --dual dual") == CommandResult {
      stdout: """
        region,old_code,new_code,records,all_records,share,basis
        ,52,47,39,160,0.2438,national
        ,52,95,120,160,0.7500,national
        ,52,96,1,160,0.0063,national
        N,52,47,39,160,0.2438,regional
        N,52,95,120,160,0.7500,regional
        N,52,96,1,160,0.0063,regional

        """,
    }
  })
}

test "the shares list every link, and then the pairs that were set aside" with scenarios {
  with_tool(() => {
    write_records("""
      North,52,47,30
      North,52,95,10
      North,52,10,2
      South,52,10,1
      South,15,47,4
      North,15,10,6

      """)

    write_links("15,10\n52,47\n52,95\n52,96\n60,49\n70,41\n70,68\n")
    expect run_command(shares_with_links) == CommandResult {
      stdout: """
        region,old_code,new_code,records,all_records,share,basis
        ,15,10,6,6,1.0000,linked
        ,52,47,30,40,0.7500,national
        ,52,95,10,40,0.2500,national
        ,52,96,0,40,0.0000,national
        ,60,49,0,0,1.0000,linked
        North,15,10,6,6,1.0000,linked
        North,52,47,30,40,0.7500,regional
        North,52,95,10,40,0.2500,regional
        North,52,96,0,40,0.0000,regional
        North,60,49,0,0,1.0000,linked
        South,15,10,6,6,1.0000,linked
        South,52,47,30,40,0.7500,national
        South,52,95,10,40,0.2500,national
        South,52,96,0,40,0.0000,national
        South,60,49,0,0,1.0000,linked
        ,15,47,4,,,set_aside
        ,52,10,3,,,set_aside

        """,
      stderr: """
        recast: old code 15 has records that follow no link. Set aside: 4 of 10
        recast: old code 52 has records that follow no link. Set aside: 3 of 43

        """,
    }
  })
}
