// Keeps a place in a tree of any depth, with only a few folders open.
//
// A folder that had to be closed is reopened by name from the nearest open one above it. Going up
// by ".." would be cheaper, but leads out of the tree if a folder has been moved.
import system { FsError }
import unix { Process }
import ./folders { Folder }
import ./plan { Identity }

// More would hardly be faster.
const usual_capacity = 32

// The standard streams, the root, two for the runtime and two to spare.
const other_descriptors = 8

// The top, the current folder and the one that's being opened.
const least_capacity = 3

type Step { name: List<u8>, identity: Identity }

// `folder` is none at depth 0, since the top belongs to the trail's caller.
type OpenLevel { depth: Size, folder: Folder? }

// `steps` lead from the top to the current folder. `open` is in order of depth, and starts with the
// top.
pub type Trail { top: read Folder, steps: List<Step>, open: List<OpenLevel>, capacity: Int }

pub fn Trail.new(top: Folder) -> Trail {
  Trail { top, steps: [], open: [OpenLevel { depth: 0, folder: none }], capacity: first_capacity() }
}

// This can't know of descriptors that were inherited, so `open_next` lowers it if they run out.
fn first_capacity() -> Int {
  :ok(limit, _) = Process.resource_limit(:files) else return usual_capacity
  (limit - other_descriptors).clamp(least_capacity, usual_capacity)
}

// The folder that was just entered. After `leave`, it may be one above the current folder.
pub fn Trail.deepest_open(self) -> read Folder { @open[@open.size - 1].folder else @top }

// Goes down into a folder in the current one. After a failure, the current folder is the same as
// before. Fails with :changed if that is no longer where it was found.
pub fn Trail.enter(edit self, name: [u8]) {
  for depth in @open[@open.size - 1].depth..@steps.size {
    step = copy @steps[depth]
    reopened = @open_next(step.name)
    if reopened.identity() != step.identity { fail FsError.changed }
    @open.push(OpenLevel { depth: depth + 1, folder: reopened })
  }

  folder = @open_next(name)
  @steps.push(Step { name, identity: folder.identity() })
  @open.push(OpenLevel { depth: @steps.size, folder })
}

// Goes back up to the folder that the current one was entered from.
pub fn Trail.leave(edit self) {
  _ = @steps.pop() else panic("the trail is at its top")
  if @open[@open.size - 1].depth > @steps.size { _ = @open.pop() }
}

fn Trail.open_next(edit self, name: [u8]) -> Folder {
  loop {
    if @open.size >= @capacity { @close_one() }
    return @deepest_open().open(name) catch :too_many {
      if @open.size < least_capacity { fail FsError.too_many }
      @capacity = @open.size
      continue
    }
  }
}

// Closes the folder that leaves the smallest gap for its distance from the current one. The open
// folders then thin out geometrically toward the top, so coming back up n levels takes about
// n log n opens, where closing the oldest would take n squared.
fn Trail.close_one(edit self) {
  var cheapest = 1, least_cost = F64.infinity()
  for at in 1..@open.size - 1 {
    gap = @open[at + 1].depth - @open[at - 1].depth
    distance = @steps.size - @open[at + 1].depth + 1
    cost = F64(gap) / F64(distance)
    if cost < least_cost { (cheapest, least_cost) = (at, cost) }
  }

  _ = @open.remove(cheapest)
}
