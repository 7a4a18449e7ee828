import ./samples { SampleSearch, within }
import ./syntax

fn findings_on(description: Str, goal: Goal, kept: [Size] = []) -> Findings {
  Search { written: syntax.parse(description), goal, kept }.run()
}

fn Findings.depths(self) -> List<Bits>? { (try @fit).steps.map(step => step.bits) }

test "more bits can be worse" {
  findings = findings_on("convert to 5 bits\nconvert to 8 bits, round down", :lossless)
  expect findings.shared_depths == [8, 16, 24, 32] and findings.depths() == [8, 8]
}

test "gamma 2.2 needs 17 bits" {
  expect findings_on("table gamma 2.2\ntable gamma 1/2.2", :lossless).depths() == [17, 8]
}

test "a kept step keeps a depth that it inherited" {
  steps = "input 3 bits\nconvert to 9 bits\nmultiply by 1\nconvert to 3 bits"
  expect findings_on(steps, :lossless).depths() == [3, 3, 3]
  expect findings_on(steps, :lossless, kept: [1, 2, 1]).depths() == [3, 9, 3]
}

test "the file's own depths win if they trim to fewer bits" {
  steps = "input 4 bits\ntable srgb, 7 bits\nmultiply by 1/3, 8 bits\ninverse table gamma 2, 4 bits"
  findings = findings_on(steps, within("1/2"))
  expect findings.shared_depths.first() == 9 and findings.depths() == [7, 8, 4]
}

test "on a tie, the fit is the one from the shared depth" {
  steps = """
    input 3 bits
    opacity 2 bits
    over 0.3 at opacity, 4 bits
    over 1/3 at 0.6, 4 bits, round down
    inverse table 0 1 4 9 of 9, 3 bits
    table srgb, 2 bits
    """
  search = Search { written: syntax.parse(steps), goal: within("0.75"), kept: [] }
  var suspects = List<Input>()
  expect search.goal.miss(search.written) is none
  expect search.trimmed(search.written, :any_depth, edit suspects) == search.written
  expect search.run().depths() == [3, 4, 4, 2]
}

test "the file's own depths may be the only start" {
  steps = """
    input 3 bits
    convert to 8 bits, round down
    table srgb, 12 bits, round up
    inverse table srgb, 3 bits
    convert to 3 bits, round up
    """
  findings = findings_on(steps, :lossless)
  expect findings.shared_depths.is_empty() and findings.depths() == [3, 5, 3, 3]
}

test "trimming a later step can let an earlier one lose more bits" {
  steps = """
    input 4 bits
    table gamma 2.2
    table gamma 2.2, round up
    table gamma 1/2.2, round up
    table gamma 1/2.2, round down
    """

  // The first pass leaves 15, 15 and 8.
  expect findings_on(steps, :lossless).depths() == [8, 15, 8, 4]
}

test "no depth brings a shade back from opacity 0" {
  findings = findings_on("input 2 bits\nmultiply by opacity\ndivide by opacity", :lossless)
  expect findings.shared_depths.is_empty() and findings.fit is none
}

fn sized_depths(description: Str, goal: Goal, sizes: [Bits], kept: [Size] = []) -> List<Bits>? {
  search = Search { written: syntax.parse(description), goal, kept }
  fit = search.run().fit else panic("there's no fit to round up")
  (try search.at_sizes(fit, sizes)).steps.map(step => step.bits)
}

test "a free step gets the smallest size that holds its fitted depth" {
  needs_12 = "table srgb\ninverse table srgb"
  expect sized_depths(needs_12, :lossless, [32, 16, 8, 16, 24]) == [16, 8]
  expect sized_depths(needs_12, :lossless, [13, 12, 11]) == [12, 8]
  expect sized_depths(needs_12, :lossless, [8, 11]) is none
  expect sized_depths(needs_12, :lossless, []) is none
}

test "a kept step isn't rounded up, and may be deeper than every size" {
  steps = "input 3 bits\nconvert to 9 bits\nmultiply by 1\nconvert to 3 bits"
  expect sized_depths(steps, :lossless, [16], kept: [1]) == [16, 9, 3]
  expect sized_depths(steps, :lossless, [4], kept: [1]) == [4, 9, 3]
}

test "if rounding up misses the goal, another size may still meet it" {
  needs_8 = "convert to 5 bits\nconvert to 8 bits, round down"
  goal = each(Goal.lossless, within("1/2"))
  expect sized_depths(needs_8, goal, [10]) is none
  expect sized_depths(needs_8, goal, [16]) == [16, 8]
  expect sized_depths(needs_8, goal, [10, 16]) == [16, 8]
}

test "a shared size is trimmed to the other sizes, even below a fitted depth" {
  steps = "input 3 bits\nconvert to 3 bits, round even\nmultiply by 0.5, round even\nconvert to 3 bits, round down"
  expect findings_on(steps, within("0.75")).depths() == [3, 3, 3]
  expect sized_depths(steps, within("0.75"), [6, 4, 2]) == [2, 6, 3]
}

test "the file's own depths are a start only if every free step has one of the sizes" {
  steps = """
    input 3 bits
    convert to 7 bits, round even
    divide by 70%, 4 bits, round down
    table 1 7 2 5 of 8, 3 bits, round down
    """
  expect sized_depths(steps, within("1"), [4, 6, 7]) == [6, 4, 3]
  expect sized_depths(steps, within("1"), [4, 6]) is none
}

test "at the sizes too, the start that trims to fewer bits wins" {
  own_wins = """
    input 3 bits
    convert to 5 bits
    table gamma 2.2, 2 bits, round even
    table srgb, 3 bits, round up
    """

  // The shared start gives 4 and 4.
  expect sized_depths(own_wins, within("1"), [2, 4, 5]) == [5, 2, 3]

  shared_wins = """
    input 2 bits
    convert to 3 bits, round even
    inverse table srgb, 6 bits, round up
    table 1 7 2 5 of 8, 2 bits, round down
    """

  // The file's depths give 2 and 6.
  expect sized_depths(shared_wins, within("1"), [2, 3, 6]) == [3, 3, 2]
}

test "on a tie at the sizes, the shared start wins" {
  steps = """
    input 2 bits
    table gamma 1/2, 5 bits, round even
    convert to 5 bits
    divide by 70%, 2 bits, round down
    """

  // The file's depths give 3 and 2.
  expect sized_depths(steps, within("0.75"), [2, 3, 5]) == [2, 3, 2]
}

test "a report agrees with a fit, and with the depths that were ruled out" (sample: SampleSearch) {
  search = sample.search()
  Search { written, goal, kept } = search
  last = written.steps.size - 1
  findings = search.run()
  for bits in 1..=32 {
    expect findings.shared_depths.has(bits) == (goal.miss(search.at_shared_depth(bits)) is none)
  }

  has_start = findings.shared_depths.size > 0 or goal.miss(written) is none
  expect (findings.fit is not none) == has_start
  fit = findings.fit else return
  expect goal.miss(fit) is none
  for index, step in fit.steps {
    if index == last or kept.has(index) {
      expect step == written.steps[index]
    } else {
      for bits in 1..step.bits { expect goal.miss(fit.with_depth(index, bits)) is not none }
    }
  }
}

test "sizes that work are never turned down, and a report agrees with what's offered" (
  sample: SampleSearch,
) {
  search = sample.search()
  Search { written, goal, .. } = search
  fit = search.run().fit else return
  var lists: List<List<Bits>> = [written.steps.map(step => step.bits)]
  for size in 1..=8 { lists.push([size + 2, size]) }
  for sizes in lists {
    if search.at_sizes(fit, sizes) is some(sized) {
      expect goal.miss(sized) is none and search.keeps_to(sized, :sizes(sizes))
    } else {
      expect sizes.all(size => goal.miss(search.at_shared_depth(size)) is not none)
      expect goal.miss(written) is not none or not search.keeps_to(written, :sizes(sizes))
    }
  }
}
