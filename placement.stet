// Keeps track of which block each resource is in, and frees a block once the queues have passed it.

part of vram

// What a taken block is for.
type Role =
  | home                          // New work finds its resource here.
  | leaving(BlockId)              // It's still a home, and is being copied to that block.
  | arriving(ProofOnly<Arrival>)  // It will be a home once all of its pieces have finished.
  | dropped                       // Its resource has been retired.
  | vacated                       // Its resource has moved away.
  | abandoned                     // It was arriving when its resource was written to or retired.

type Tenant {
  resource: Resource,
  kind: Kind,
  alignment: Alignment,
  role: Role,
  // The frame in which the resource was created, or last had a piece scheduled. A piece sets this
  // on both of its blocks.
  created_or_copied_in: Int,
  unsplit_until: Int = 0,  // The last frame in which a write keeps it from being split.
  move_count: Int = 0,     // How many moves it took to bring the resource to this block.
  retired_in: Int = 0,     // The frame in which the block was dropped or vacated.
}

type Placement {
  space: Space,
  timeline: Timeline,
  homes: List<BlockId> = [],     // By node.
  block_counts: List<u32> = [],  // By node, how many blocks its resource has.
  tenants: List<Tenant?> = [],   // By block. A gap has none.
  passed: List<Resource> = [],   // Those that have lost their last block in this frame.
  tied_up_bytes: Size = 0,       // Those of the blocks that are arriving, vacated or abandoned.
  frame: Int = 0,                // How many frames have ended.
  split: Transfer? = none,       // The one move that has unscheduled pieces.
  search_history: SearchHistory = SearchHistory {},
  // The resources that have been created, and that no frame has given as passed.
  owners: ProofOnly<SpecSet<Resource>> = proof_only(SpecSet<Resource>()),
  counted: ProofOnly<List<Resource?>> = proof_only([]),  // By block, what `block_counts` counts.
  tied_up: ProofOnly<List<Size>> = proof_only([]),       // By block, what `tied_up_bytes` adds up.
}

fn Placement.span_of(self, node: NodeId) -> Span { @space.span(@homes[node]) }

// Makes a block that has just been allocated the home of a new resource.
fn Placement.move_in(edit self, block: BlockId, tenant: Tenant) {
  proved require @is_valid_but_for(block, none) and @tenant_at(block) is none
  proved require @space.taken_span(block) is not none
  proved require tenant.role is :home and @standing(tenant.resource.node) is none
  proved require every owner: Resource {
    if @owners.has(owner) { owner.node != tenant.resource.node }
  }

  claim every each: Resource {
    @owners.has(each) == (each == tenant.resource or (old @owners).has(each))
  }

  claim @is_valid() and @differs_only_at(tenant.resource.node, old self)
  claim @standing(tenant.resource.node) is some(new)
    and new.resource == tenant.resource
    and new.home == block
    and new.move is none
  claim identical(@space, old @space) and @has_only_freed(old self)
  claim @split == old @split and @tied_up_bytes == old @tied_up_bytes

  node = tenant.resource.node
  @homes.grow_to(Int(node) + 1, block)
  @homes[node] = block
  @owners = proof_only(@owners.with_key(tenant.resource))
  @occupy(block, tenant)
}

// Records that the queue's newest list uses a node's home. Returns false if that was already known.
fn Placement.record_use(edit self, queue: Int, node: NodeId) -> Bool {
  proved require @is_valid() and @standing(node) is not none
  claim @is_valid() and identical(self, Placement { ..old self, timeline: @timeline })
  claim @timeline.has_recorded(queue, @homes[node], false, old @timeline)
  claim result == ((old @timeline).last_use(queue, @homes[node]) != @timeline.submitted(queue))

  @timeline.record_use(queue, @homes[node])
}

// The same, for a list that writes there.
fn Placement.record_write(edit self, queue: Int, node: NodeId) -> Bool {
  proved require @is_valid() and @standing(node) is not none
  claim @is_valid() and @has_abandoned(node, old self)
  claim @timeline.has_recorded(queue, @homes[node], true, old @timeline)
  claim result == ((old @timeline).last_use(queue, @homes[node]) != @timeline.submitted(queue))

  home = @homes[node]
  @abandon_move(home)  // The copy might miss this write.
  @tenant(home).unsplit_until = @frame + frames_after_write
  prove @timeline.has_counts_of(old @timeline) and @homes[node] == home
  @timeline.record_write(queue, home)
}

// Finishes the moves and frees the blocks that were waiting for a fence.
fn Placement.advance_to(edit self, fence: Fence) {
  proved require @is_valid() and @is_drained()
  claim @is_valid() and @is_drained() and @keeps_uses_of(old self)
  claim every queue: Int {
    was = (old @timeline).completed(queue)
    @timeline.completed(queue) == if queue == fence.queue { max(was, fence.value) } else { was }
  }

  claim @has_only_finished_moves(old self) and @tied_up_bytes <= old @tied_up_bytes

  @timeline.complete(fence.queue, fence.value)
  spec signaled = self
  while @timeline.next_passed(fence.queue) is some(block) {
    invariant @is_valid() and @has_only_freed(signaled) and @has_only_finished_moves(signaled)

    match @tenant(block).role {
      :arriving(_) => @finish_move_when_copied(block)
      :dropped | :vacated | :abandoned => @free_when_idle(block)
      :home | :leaving(_) => panic("a home doesn't wait for the queues")
    }
  }
}

fn Placement.drop(edit self, node: NodeId) {
  proved require @is_valid() and @standing(node) is not none
  claim @is_valid() and @has_only_freed(old self)
  claim @differs_only_at(node, old self) and @standing(node) is none

  home = @homes[node]
  @abandon_move(home)
  @retire(home, :dropped)
}

fn Placement.tenant(self, block: BlockId) -> edit Tenant {
  @tenants[block] else panic("a taken block has a tenant")
}

fn Placement.occupy(edit self, block: BlockId, tenant: Tenant) {
  proved require @timeline.is_valid() and @is_counted() and @tenant_at(block) is none
  claim @is_counted() and every node: NodeId {
    @block_count(node) == (old self).block_count(node) + Int(node == tenant.resource.node)
  }

  claim @timeline.is_valid()
    and @timeline.has_counts_of(old @timeline)
    and @timeline.has_waits_of(old @timeline)
    and @timeline.adds_no_wait_but(none, old @timeline)
  claim every other: BlockId {
    identical(
      @tenant_at(other),
      if other == block { some(tenant) } else { (old self).tenant_at(other) },
    )
  }

  @timeline.track(block)
  @tenants.grow_to(Int(block) + 1, none)
  @tenants[block] = tenant
  @block_counts.grow_to(Int(tenant.resource.node) + 1, 0)
  @block_counts[tenant.resource.node] += 1
  @counted = proof_only(@tenants.map(each => each?.resource))
  proof recount(old @counted, @counted, block)
}

// No later list uses a retired block, so its last uses are final.
inline fn Placement.retire(edit self, block: BlockId, role: Role) {
  @tenant(block).role = role
  @tenant(block).retired_in = @frame
  @free_when_idle(block)
}

// If a queue hasn't passed the block yet, `signal` calls this again when it has.
fn Placement.free_when_idle(edit self, block: BlockId) {
  claim before Space.free(_, freed) { (old @timeline).has_passed(freed) }
  proved require @is_valid_but_for(none, block)
  proved require @tenant_at(block) is some(tenant)
    and tenant.role is :dropped | :vacated | :abandoned
  claim @is_valid() and @has_only_freed(old self) and @differs_only_at(none, old self)
  claim if (old @timeline).has_passed(block) { @has_freed(block, old self) }

  if @timeline.is_idle_or_wait(block) {
    @evict(block)
    @space.free(block)
  }
}

// A live resource always has a home, so one that loses its last block is retired, and has been
// passed.
fn Placement.evict(edit self, block: BlockId) {
  proved require @is_counted() and @knows_owners()
  proved require @totals_tied_up() and @space.taken_span(block) is not none
  proved require @tenant_at(block) is some(tenant)
    and tenant.role is :dropped | :vacated | :abandoned
  claim @is_counted() and @knows_owners()
  claim @totals_tied_up() and @tied_up_bytes == old @tied_up_bytes - (old self).tied_up_at(block)
  claim every other: BlockId {
    @tenant_at(other) == if other == block { none } else { (old self).tenant_at(other) }
  }

  Tenant { resource, role, .. } = @tenant(block)
  @tenants[block] = none
  if role is :vacated | :abandoned { @tied_up_bytes -= @space.span(block).size }
  @note_tied_up(block, proof_only(0))
  @block_counts[resource.node] -= 1
  if @block_counts[resource.node] == 0 { @passed.push(resource) }
  @counted = proof_only(@tenants.map(each => each?.resource))
  proof recount(old @counted, @counted, block)
}
