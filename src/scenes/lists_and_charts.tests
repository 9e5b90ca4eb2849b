// What `rank` and `compare` print for two files on one stack.
import random { Rng }
import server/scenarios { run_command, write_file }
import ../generated { any_balance_row, weight_limits }
import ../main { printed, run_on, with_tool }
import ./fixtures { large_class, samples, two_places }

test "rank lists the closest references for each sample" with scenarios {
  with_tool(() => {
    expect run_command("rank refs class") == printed("""
      Ann
        1.  0.000000 phi  beach     Gull Cove
        2.  0.750000 phi  beach     Tern Spit
        3.  1.050000 phi  riverbed  Otter Ford

      Bo
        1.  0.350000 phi  riverbed  Otter Ford
        2.  1.000000 phi  beach     Gull Cove
        3.  1.750000 phi  beach     Tern Spit
      """)
    expect run_command("rank refs class --plain") == run_command("rank refs class")
    expect run_command("rank refs class --sample Bo -n 1")
      == printed("Bo\n  1.  0.350000 phi  riverbed  Otter Ford")
  })
}

test "each sample's list has columns as wide as its own places and distances" with scenarios {
  var places = "name,16,0.0078125,pan\n"
  for i in 0..=10 { places.add("Bar {i},{i},0,{10 - i}\n") }
  with_tool(() => {
    expect run_on(places, "name,16,0.0078125,pan\nCy,1,0,0\nDi,1,0,1\n", "rank", "--top 10")
      == printed("""
        Cy
           1.   0.000000 phi    Bar 10
           2.   1.200000 phi    Bar 9
           3.   2.400000 phi    Bar 8
           4.   3.600000 phi    Bar 7
           5.   4.800000 phi    Bar 6
           6.   6.000000 phi    Bar 5
           7.   7.200000 phi    Bar 4
           8.   8.400000 phi    Bar 3
           9.   9.600000 phi    Bar 2
          10.  10.800000 phi    Bar 1

        Di
           1.  0.000000 phi    Bar 5
           2.  1.200000 phi    Bar 4
           3.  1.200000 phi    Bar 6
           4.  2.400000 phi    Bar 3
           5.  2.400000 phi    Bar 7
           6.  3.600000 phi    Bar 2
           7.  3.600000 phi    Bar 8
           8.  4.800000 phi    Bar 1
           9.  4.800000 phi    Bar 9
          10.  6.000000 phi    Bar 0
        """)
  })
}

test "compare shows where a sample differs from its best match" with scenarios {
  with_tool(() => {
    expect run_command("compare refs class") == printed("""
      Ann is closest to Gull Cove (beach), at 0.000000 phi.
      Their curves are the same.

      sieve  sample   match  sample's curve            adds      the sample is
         mm  % over  % over                             phi      finer | coarser
          2     0.0     0.0  ....................  0.000000            |
          1    10.0    10.0  ##..................  0.000000            |
       0.25    90.0    90.0  ##################..  0.000000            |

      Bo is closest to Otter Ford (riverbed), at 0.350000 phi.
      The 1 mm sieve adds most to that, and there the sample is finer.

      sieve  sample   match  sample's curve            adds      the sample is
         mm  % over  % over                             phi      finer | coarser
          2    25.0    30.0  #####...............  0.050000         <<<|
          1    50.0    60.0  ##########..........  0.150000  <<<<<<<<<<|
       0.25   100.0    90.0  ####################  0.150000            |>>>>>>>>>>
      """)
    expect run_command("compare class refs --sample 'Otter Ford'").stdout.starts_with("""
      Otter Ford is closest to Bo, at 0.350000 phi.
      The 1 mm sieve adds most to that, and there the sample is coarser.
      """)
    expect run_command("compare refs class --plain") == run_command("compare refs class")

    // Neither Ann's total nor a reference that's nobody's match changes a chart.
    expect run_on(two_places, samples.replace("20,160,20", "5,40,5"), "compare")
      == run_command("compare refs class")
  })
}

test "a name can't send escapes to the terminal" with scenarios {
  with_tool(() => {
    write_file("odd", "name,1,pan\na\u{1b}b,1,1")
    expect run_command("rank odd odd") == printed("a\u{fffd}b\n  1.  0.000000 phi    a\u{fffd}b")
    expect run_command("compare odd odd").stdout.starts_with("a\u{fffd}b is closest to a\u{fffd}b,")
  })
}

test "a class that's printed in several batches comes out in order" with scenarios {
  with_tool(() => {
    write_file("many", large_class())
    command = each("rank refs many", "rank refs many --csv")
    expect run_command(command) == run_command("{command} --plain")
  })
}

// Rows as one balance would print them, with weights below `heaviest` in its last decimal place.
// A few names are quoted, so that the scanner's rows are mixed with the plain parser's.
fn any_rows(edit rng: Rng, count: Size, sieves: Size, heaviest: Int) -> Text {
  decimals = rng.below(6)
  var text = "name,{List.filled_by(sieves, i => "{(sieves - i).pow(2)}").join(",")},pan\n"
  for row in 0..count {
    text.add(if rng.chance(0.1) { "\"row {row}\"" } else { "row {row}" })
    text.add(",{any_balance_row(sieves, decimals, () => rng.below(heaviest))}\n")
  }

  text
}

test "any two files get the plain ranking and comparison" (seed: Int) with scenarios {
  var rng = random.new(seed)
  sieves = [1, 3, 8, 20][rng.below(4)]
  with_tool(() => {
    write_file("places", any_rows(edit rng, 70, sieves, weight_limits[rng.below(5)]))
    write_file("students", any_rows(edit rng, 3, sieves, weight_limits[rng.below(5)]))
    for command in ["rank -n {1 + rng.below(6)}", "compare"] {
      quick = run_command("{command} places students")
      expect quick.exit_code == 0
      expect quick == run_command("{command} places students --plain")
    }
  })
}
