// The small files that the scenes share.
import ../output { batch_lines }

// These are all on one stack.
pub const two_places = """
  name,kind,2,1,0.25,pan
  Gull Cove,beach,0,10,80,10
  Otter Ford,riverbed,30,30,30,10
  """

pub const three_places = "{two_places}\nTern Spit,beach,0,0,50,50"

pub const samples = """
  name,2,1,0.25,pan
  Ann,0,20,160,20
  Bo,2.5,2.5,5,0
  """

pub const ann_and_bo = "name,2,1,0.25,pan\nAnn,0,5,40,5\nBo,2.5,3,4.5,0\n"

// Its reports take several batches to print.
pub fn large_class() -> Text {
  var class = "name,2,1,0.25,pan\n"
  for i in 0..batch_lines / 4 { class.add("s{i},{i},3,{i % 7},1\n") }
  class
}

// These references have every sieve of that stack, and more.
pub const seven_sieves = """
  name,kind,4,2,1.4,1,0.5,0.25,0.125,pan
  Otter Ford,riverbed,10,20,10,20,20,10,5,5
  Gull Cove,beach,0,0,5,5,30,40,15,5
  Tern Bay,beach,0,0,0,20,100,40,20,20
  """

// These two share three sieves, and a fourth can be estimated.
pub const five_sieves = """
  name,kind,4,2,1,0.25,0.063,pan
  Otter Ford,riverbed,10,10,20,20,10,10
  Gull Cove,beach,0,0,10,50,20,0
  Tern Bay,beach,0,0,0,40,40,0
  """

pub const wider_class = """
  name,8,2,0.5,0.25,0.0625,0.038,pan
  Ann,0,0,10,18,4,0,0
  Bo,2,2,6,2,2,1,1
  """

// These two share no sieve, but three can be estimated.
pub const three_sieves =
  "name,kind,4,1,0.0625,pan\nOtter Ford,riverbed,20,20,40,0\nGull Cove,beach,0,0,60,20\n"

pub const unshared_class = "name,2,0.5,0.125,pan\nAnn,0,1,1,2\nBo,4,8,3,1\n"
