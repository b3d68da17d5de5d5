// Collects a hit's steps, and works out how far each skip and loop goes.

import ./expression { NodeId }
import ./graph { Loop }
import ./plan { Step }
import ./read { Read }

internal type StepList { steps: List<Step> = [], expression_start: Size = 0, loop_start: Size = 0 }

internal fn StepList.new() -> StepList { StepList {} }

internal fn StepList.add(edit self, take step: Step) { @steps.push(step) }

internal fn StepList.next_position(self) -> Size { @steps.size }

internal fn StepList.read_at(self, position: Size) -> edit Read {
  :read(read) = edit @steps[position] else panic("a read was added at this position")
  read
}

// How far to skip isn't known until the expression ends.
internal fn StepList.skip_rest_unless(edit self, node: NodeId) {
  @steps.push(:skip_unless(node, 0))
}

internal fn StepList.end_expression(edit self) {
  for at in @expression_start..@steps.size {
    :skip_unless(node, _) = @steps[at] else continue
    @steps[at] = :skip_unless(node, @steps.size - at - 1)
  }

  @expression_start = @steps.size
}

internal fn StepList.begin_loop(edit self, each: Loop) {
  @loop_start = @steps.size
  @steps.push(:repeat(each, 0))
}

internal fn StepList.end_loop(edit self) {
  :repeat(each, _) = @steps[@loop_start] else panic("a loop ends after it begins")
  @steps[@loop_start] = :repeat(each, @steps.size - @loop_start - 1)
}

internal fn StepList.finish(edit self) -> List<Step> { replace(edit self, StepList()).steps }
