// A map from lists of characters to customers, which can be searched a character at a time.
import ./roster { CustomerId }

pub data Entry { owner: CustomerId, is_whole_word: Bool }

// One of the spellings that have a key. They may differ by accents, which `exact` keeps.
pub data Form { exact: List<Char>, entry: Entry }

pub spec data Item { key: List<Char>, form: Form }

// The forms of the items that have this key.
pub spec fn lookup(items: [Item], key: [Char]) -> [Form] {
  claim every form in result {
    any item in items { item.key == key and item.form == form }
  }

  claim every item in items { item.key != key or result.has(item.form) }

  last = items.last() else return []
  lookup(items[..items.size - 1], key) + if last.key == key { [last.form] } else { [] }
}

pub type NodeId = Size

pub const root: NodeId = 0

data Node { forms: List<Form> = [], has_children: Bool = false }

// Most searches end at their first character. A flag for each of these slots spares them a hash.
const slot_count = 4096

fn slot_of(char: Char) -> Size { Int(char) % slot_count }

pub type Trie {
  nodes: List<Node>,
  edges: Map<(NodeId, Char), NodeId>,
  may_start: List<Bool>,
  pub readonly items: ProofOnly<List<Item>>,        // All that was put in it.
  pub readonly paths: ProofOnly<List<List<Char>>>,  // The characters that lead to each node.
}
  claim @paths.size == @nodes.size > 0 and @paths[root].is_empty()
  claim @may_start.size == slot_count
    and every edge, _ in @edges { edge.0 != root or @may_start[slot_of(edge.1)] }
  claim every id, path in @paths { @nodes[id].forms == lookup(@items, path) }
  claim every item in @items { @paths.has(item.key) }
  claim every edge, to in @edges {
    edge.0 < @paths.size
      and to < @paths.size
      and @paths[to] == @paths[edge.0] + [edge.1]
      and @nodes[edge.0].has_children
  }
  // If one node's path starts another's, an edge leads toward that one.
  claim every from, start in @paths {
    every to, path in @paths {
      if from != to and start.is_prefix_of(path) {
        start.size < path.size and @edges.has((from, path[start.size]))
      }
    }
  }

pub fn Trie.new() -> Trie {
  claim result.items.is_empty()

  Trie {
    nodes: [Node {}],
    edges: Map(),
    may_start: List.filled(slot_count, false),
    items: proof_only([]),
    paths: proof_only([[]]),
  }
}

pub spec fn Trie.is_at(self, node: NodeId, path: [Char]) -> Bool {
  node < @paths.size and @paths[node] == path
}

pub spec fn Trie.has_no_key_from(self, start: [Char]) -> Bool {
  every item in @items { not start.is_prefix_of(item.key) }
}

pub fn Trie.forms_at(self, node: NodeId) -> [Form] {
  proved require node < @paths.size
  claim result == lookup(@items, @paths[node])

  @nodes[node].forms
}

pub fn Trie.has_children(self, node: NodeId) -> Bool {
  proved require node < @paths.size
  claim if not result {
    every item in @items {
      not @paths[node].is_prefix_of(item.key) or item.key == @paths[node]
    }
  }

  @nodes[node].has_children
}

pub inline fn Trie.child(self, node: NodeId, char: Char) -> NodeId? {
  proved require node < @paths.size
  claim match result {
    some(next) => @is_at(next, @paths[node] + [char])
    none => @has_no_key_from(@paths[node] + [char])
  }

  if node == root and not @may_start[slot_of(char)] { return none }
  @edges.get((node, char))
}

pub fn Trie.descendant(self, from: NodeId, chars: [Char]) -> NodeId? {
  proved require from < @paths.size
  claim match result {
    some(node) => @is_at(node, @paths[from] + chars)
    none => @has_no_key_from(@paths[from] + chars)
  }

  var node = from
  for at, char in chars {
    invariant @is_at(node, @paths[from] + chars[..at])

    node = try @child(node, char)
  }

  node
}

pub fn Trie.get(self, key: [Char]) -> [Form] {
  claim result == lookup(@items, key)

  node = @descendant(root, key) else return []
  @forms_at(node)
}

pub fn Trie.put(edit self, key: [Char], take form: Form) {
  claim @items == old @items + [Item { key, form: old form }]

  var node = root
  for at, char in key {
    invariant @is_at(node, key[..at]) and @items == old @items

    node = @child(node, char) else @add_child(node, char)
  }

  @items = proof_only(@items + [Item { key, form }])
  @nodes[node].forms.push(form)
}

fn Trie.add_child(edit self, parent: NodeId, char: Char) -> NodeId {
  proved require parent < @paths.size and not @edges.has((parent, char))
  claim @is_at(result, (old @paths)[parent] + [char]) and @items == old @items

  node = @nodes.size
  spec path = @paths[parent] + [char]
  @nodes[parent].has_children = true
  @nodes.push(Node {})
  @edges[(parent, char)] = node
  if parent == root { @may_start[slot_of(char)] = true }
  @paths = proof_only(@paths + [path])
  node
}

test "a key is found only if all of it was put in" {
  var trie = Trie.new()
  form = Form { exact: ['a', 'b'], entry: Entry { owner: 7, is_whole_word: false } }
  trie.put(['a', 'b'], form)
  expect trie.get(['a', 'b']) == [form]
  expect trie.get(['a']).is_empty() and trie.get(['a', 'b', 'c']).is_empty()
}
