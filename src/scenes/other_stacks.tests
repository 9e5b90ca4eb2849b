// Samples on another stack than the references'.
import random
import server/scenarios
import ../generated { any_sands, file_of }
import ../main { printed, refused, run_on, too_few, with_tool }
import ./fixtures { five_sieves, large_class, samples, seven_sieves, two_places, wider_class }

test "samples on some of the references' sieves are matched on those" with scenarios {
  with_tool(() => {
    expect run_on(seven_sieves, "name,2,1,0.25,pan\nAnn,0,5,35,10\nBo,2.5,3,4.5,0\n", "rank")
      == printed("""
        Sieves used: 2, 1, 0.25

        Ann
          1.  0.000000 phi  beach     Gull Cove
          2.  0.000000 phi  beach     Tern Bay
          3.  1.200000 phi  riverbed  Otter Ford

        Bo
          1.  0.275000 phi  riverbed  Otter Ford
          2.  1.225000 phi  beach     Gull Cove
          3.  1.225000 phi  beach     Tern Bay
        """)
  })
}

test "the output begins with the sieves that are taken as the same or left out" with scenarios {
  with_tool(() => {
    expect run_on(five_sieves, wider_class, "rank", "--top 2") == printed("""
      Sieves used: 2, 0.25, 0.063
      Taken as the same: 0.0625 = 0.063
      Left out: 8, 0.5, 0.038
      --estimate would add: 0.5

      Ann
        1.  0.311781 phi  beach  Gull Cove
        2.  0.935344 phi  beach  Tern Bay

      Bo
        1.  0.000000 phi  riverbed  Otter Ford
        2.  0.686782 phi  beach     Gull Cove
      """)
  })
}

test "a sieve that's close to two others is left out" with scenarios {
  places = """
    name,kind,4,2,1.02,1,0.5,0.25,0.125,pan
    Otter Ford,riverbed,10,20,10,20,20,10,5,5
    Gull Cove,beach,0,0,5,5,30,40,15,5
    """
  class = "name,4.12,2.061,1.01,0.505,0.5,0.252,0.248,0.122,pan\nAnn,0,1,2,3,4,5,2,2,1\n"
  with_tool(() => {
    expect run_on(places, class, "rank") == printed("""
      Sieves used: 4, 0.5, 0.125
      Taken as the same: 4.12 = 4, 0.122 = 0.125
      Left out: 2.061, 1.01, 0.505, 0.252, 0.248
      --estimate would add: 2.061, 1.01, 0.505, 0.252, 0.248

      Ann
        1.  0.250000 phi  beach     Gull Cove
        2.  0.950000 phi  riverbed  Otter Ford
      """)
  })
}

test "only stacks that differ need three sieves" with scenarios {
  places = "name,kind,1,pan\nOtter Ford,riverbed,3,1\nGull Cove,beach,1,3\n"
  with_tool(() => {
    expect run_on(places, "name,1.0,pan\nAnn,1,4\n", "rank", each("", "--estimate")) == printed("""
      Ann
        1.  0.050000 phi  beach     Gull Cove
        2.  0.550000 phi  riverbed  Otter Ford
      """)
    expect run_on(places, "name,1.01,pan\nAnn,1,4\n", each("rank", "compare"))
      == refused(1, too_few("students", 1, "1"))
  })
}

test "too few sieves are reported before a --sample that names nobody" with scenarios {
  with_tool(() => {
    expect run_on(two_places, "name,2,1,pan\nAnn,1,1,1\n", each("rank", "compare"), "--sample Di")
      == refused(1, too_few("students", 2, "2, 1, 0.25"))
  })
}

test "a mistake in an unused column refuses its file" with scenarios {
  reason = `"-1" isn't a weight of 0 g or more, with up to 9 decimals`
  with_tool(() => {
    command = each("rank", "compare")
    expect run_on(seven_sieves.replace("0,0,5,5", "0,0,-1,5"), samples, command)
      == refused(1, "places: line 3: {reason}")
    expect run_on(five_sieves, wider_class.replace("Bo,2", "Bo,-1"), command)
      == refused(1, "students: line 3: {reason}")
  })
}

test "the sieves are told once, and only with a report" with scenarios {
  class = large_class()
  with_tool(() => {
    command = each("rank", "compare")
    expect run_on(seven_sieves, class, command).stdout.count("Sieves used: ") == 1
    expect run_on(seven_sieves, class, command, "--sample Cy")
      == refused(1, `students: no sample is named "Cy"`)
  })
}

test "on shared sieves, the reports are those for files merged by hand" (seed: Int) with scenarios {
  var rng = random.new(seed)
  (places, class) = (any_sands(edit rng, 40, 5), any_sands(edit rng, 3, 6))
  merged_places = places.map(w => copy [w[0] + w[1], w[2] + w[3], w[4], w[5]][..])
  merged_class = class.map(w => copy [w[0] + w[1], w[2] + w[3], w[4], w[5] + w[6]][..])
  with_tool(() => {
    command = ["rank", "compare"][rng.below(2)]
    found = run_on(
      file_of("4,2,1,0.25,0.063", places, _ => 1),
      file_of("8,2,0.5,0.25,0.0625,0.038", class, _ => 1),
      command,
    )
    by_hand = run_on(
      file_of("2,0.25,0.063", merged_places, _ => 1),
      file_of("2,0.25,0.063", merged_class, _ => 1),
      command,
    )
    expect found.exit_code == 0
    expect found.stdout.cut_text("\n\n").1 == by_hand.stdout
  })
}

test "with estimates or without, only proportions count" (seed: Int) with scenarios {
  var rng = random.new(seed)
  (places, class) = (any_sands(edit rng, 40, 6), any_sands(edit rng, 3, 7))
  (own, other) = ("8,2,1.18,0.3,0.25,0.15,0.0625", "4,2,1.4,0.25,0.18,0.063")
  with_tool(() => {
    command = ["rank", "compare"][rng.below(2)]
    options = if rng.chance(0.7) { "--estimate" } else { "" }
    light = run_on(file_of(other, places, _ => 1), file_of(own, class, _ => 1), command, options)
    heavy = run_on(
      file_of(other, places, row => 1 + 7 * row),
      file_of(own, class, row => 2 + 499 * row),
      command,
      options,
    )
    expect light.exit_code == 0
    expect heavy == light
  })
}
