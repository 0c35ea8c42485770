// Keeps track of which block each resource is in, and frees a block once the queues have passed it.

part of vram

// What a taken block is for.
type Role =
  | home              // New work finds its resource here.
  | leaving(BlockId)  // It's still a home, and is being copied to that block.
  | arriving          // It will be a home once its copy has finished.
  | dropped           // Its resource has been retired.
  | vacated           // Its resource has moved away.
  | abandoned         // It was arriving when its resource was written to or retired.

type Tenant { resource: Resource, kind: Kind, alignment: Alignment, role: Role }

type Placement {
  space: Space,
  timeline: Timeline,
  homes: List<BlockId> = [],    // By node.
  tenants: List<Tenant?> = [],  // By block. A gap has none.
}

fn Placement.span_of(self, node: NodeId) -> Span { @space.span(@homes[node]) }

// Makes a block that has just been allocated the home of a new resource.
fn Placement.move_in(edit self, block: BlockId, tenant: Tenant) {
  node = tenant.resource.node
  if node < @homes.size { @homes[node] = block } else { @homes.push(block) }
  @occupy(block, tenant)
}

// Records that the queue's newest list uses a node's home. Returns false if that was already known.
fn Placement.record_use(edit self, queue: Int, node: NodeId) -> Bool {
  @timeline.record_use(queue, @homes[node])
}

// The same, for a list that writes there.
fn Placement.record_write(edit self, queue: Int, node: NodeId) -> Bool {
  home = @homes[node]
  @abandon_move(home)  // The copy might miss this write.
  @timeline.record_write(queue, home)
}

// Finishes the moves and frees the blocks that were waiting for a fence.
fn Placement.advance_to(edit self, fence: Fence) {
  @timeline.complete(fence.queue, fence.value)
  while @timeline.next_passed(fence.queue) is some(block) {
    match @tenant(block).role {
      :arriving => @finish_move_when_copied(block)
      :dropped | :vacated | :abandoned => @free_when_idle(block)
      :home | :leaving(_) => panic("a home doesn't wait for the queues")
    }
  }
}

fn Placement.drop(edit self, node: NodeId) {
  home = @homes[node]
  @abandon_move(home)
  @retire(home, :dropped)
}

fn Placement.tenant(self, block: BlockId) -> edit Tenant {
  @tenants[block] else panic("a taken block has a tenant")
}

fn Placement.occupy(edit self, block: BlockId, tenant: Tenant) {
  @timeline.track(block)
  @tenants.grow_to(Int(block) + 1, none)
  @tenants[block] = tenant
}

// No later list uses a retired block, so its last uses are final.
fn Placement.retire(edit self, block: BlockId, role: Role) {
  @tenant(block).role = role
  @free_when_idle(block)
}

// If a queue hasn't passed the block yet, `signal` calls this again when it has.
fn Placement.free_when_idle(edit self, block: BlockId) {
  claim before Space.free(_, freed) { (old @timeline).has_passed(freed) }

  if @timeline.is_idle_or_wait(block) {
    @tenants[block] = none
    @space.free(block)
  }
}
