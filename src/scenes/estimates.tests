// `--estimate`.
import random
import server/scenarios
import ../generated { any_sands, file_of }
import ../main { advice, printed, refused, run_on, too_few, with_tool }
import ./fixtures { five_sieves, three_sieves, unshared_class, wider_class }

test "--estimate adds the sieves that lie within the references'" with scenarios {
  with_tool(() => {
    expect run_on(five_sieves, wider_class, "rank", "--top 2 --estimate") == printed("""
      Sieves used: 2, 0.5, 0.25, 0.063
      Taken as the same: 0.0625 = 0.063
      Estimated: 0.5
      Left out: 8, 0.038

      Ann
        1.  0.374281 phi  beach  Gull Cove
        2.  0.654094 phi  beach  Tern Bay

      Bo
        1.  0.000000 phi  riverbed  Otter Ford
        2.  0.843032 phi  beach     Gull Cove
      """)
  })
}

test "compare marks each estimate, and nothing else" with scenarios {
  with_tool(() => {
    expect run_on(three_sieves, unshared_class, "compare", "--estimate --sample Bo") == printed("""
      Sieves used: 2, 0.5, 0.125
      Estimated: 2, 0.5, 0.125

      Bo is closest to Otter Ford (riverbed), at 0.531250 phi.
      The 0.5 mm sieve adds most to that, and there the sample is coarser.

      sieve  sample   match  sample's curve            adds      the sample is
         mm  % over  % over                             phi      finer | coarser
          2    25.0   ~37.5  #####...............  0.187500    <<<<<<<<|
        0.5    75.0   ~62.5  ###############.....  0.250000            |>>>>>>>>>>
      0.125    93.8   ~87.5  ###################.  0.093750            |>>>>
      """)

    places = "name,4,1,0.25,pan\nall coarse,1,2,0,0\n"
    expect run_on(places, "name,8,4,1,0.5,pan\nÉ,0,1,2,0,0\n", "compare", "--estimate")
      == printed("""
        Sieves used: 4, 1, 0.5
        Estimated: 0.5
        Left out: 8

        É is closest to all coarse, at 0.000000 phi.
        Their curves are the same.

        sieve  sample   match  sample's curve            adds      the sample is
           mm  % over  % over                             phi      finer | coarser
            4    33.3    33.3  #######.............  0.000000            |
            1   100.0   100.0  ####################  0.000000            |
          0.5   100.0  ~100.0  ####################  0.000000            |
        """)
  })
}

test "--estimate is suggested only if it would make enough sieves" with scenarios {
  with_tool(() => {
    command = each("rank", "compare")
    expect run_on(three_sieves, unshared_class, command)
      == refused(1, too_few("students", 0, "4, 1, 0.0625") + advice)

    class = "name,8,2,1,0.03,pan\nAnn,1,1,1,1,1\n"
    expect run_on(three_sieves, class, command)
      == refused(1, too_few("students", 1, "4, 1, 0.0625"))
    expect run_on(three_sieves, class, command, "--estimate")
      == refused(1, too_few("students", 2, "4, 1, 0.0625"))
  })
}

test "references on few sieves are estimated at many" with scenarios {
  places = """
    name,kind,4,1,0.0625,pan
    Gull Cove,beach,0,10,85,5
    Otter Ford,riverbed,20,40,35,5
    Tern Bay,beach,0,20,170,10
    Mill Race,riverbed,10,30,50,10
    """
  class = """
    name,4,2,1,0.5,0.25,0.125,0.0625,pan
    Ann,0,0,5,15,50,25,5,0
    Bo,15,25,15,20,10,5,5,5
    """
  with_tool(() => {
    expect run_on(places, class, "rank", "--estimate --top 3") == printed("""
      Sieves used: 4, 2, 1, 0.5, 0.25, 0.125, 0.0625
      Estimated: 2, 0.5, 0.25, 0.125

      Ann
        1.  0.650000 phi  beach     Gull Cove
        2.  0.650000 phi  beach     Tern Bay
        3.  1.350000 phi  riverbed  Mill Race

      Bo
        1.  0.275000 phi  riverbed  Otter Ford
        2.  0.950000 phi  riverbed  Mill Race
        3.  1.875000 phi  beach     Gull Cove
      """)
  })
}

// For a class of this size, the search filters by whole curves.
test "a whole class gets the plain answers from estimates" (seed: Int) with scenarios {
  var rng = random.new(seed)
  places = file_of("4,1,0.063", any_sands(edit rng, 70, 3), _ => 1)
  class = file_of("4,2,1,0.5,0.25,0.125,0.063", any_sands(edit rng, 32, 7), _ => 1)
  with_tool(() => {
    expect run_on(places, class, "rank", "--estimate -n {5 + rng.below(3)}").exit_code == 0
  })
}
