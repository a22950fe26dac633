// Decides which comments are copied to the output, and which tree each one belongs to.
import ./old_report
import ./page { Comment }
import ./sketch { Tree }

// No comment is inside a tree, since it would break a line. So a root's line stands for its tree.
fn trees_above(line: Int, root_lines: [Int]) -> Int {
  root_lines.partition_point(root => root < line)
}

fn without_old_reports(all: [Comment], trees: [Tree], root_lines: [Int]) -> List<Comment> {
  var kept = List<Comment>()
  for between in all.chunks_by(comment => trees_above(comment.line, root_lines)) {
    above = trees_above(between[0].line, root_lines)
    if above == 0 {
      kept.extend(between)
    } else {
      kept.append(old_report.removed_from(between, trees[above - 1], trees.get(above)))
    }
  }

  kept
}

// A comment belongs to the next tree below it, or else to the last.
spec fn belongs(line: Int, tree: Int, root_lines: [Int]) -> Bool {
  0 <= tree < root_lines.size
    and (every earlier in 0..tree { root_lines[earlier] < line })
    and (line <= root_lines[tree] or tree == root_lines.size - 1)
}

fn owner(line: Int, root_lines: [Int]) -> Int {
  claim if root_lines.is_sorted() {
    every tree in 0..root_lines.size { (result == tree) == belongs(line, tree, root_lines) }
  }

  min(trees_above(line, root_lines), root_lines.size - 1)
}

fn share_out(comments: [Comment], root_lines: [Int]) -> List<List<Comment>> {
  claim result.size == root_lines.size

  // Each tree gets just its own comments, in their order.
  claim if root_lines.is_sorted() {
    every tree in 0..root_lines.size {
      result[tree] == comments.filter(comment => belongs(comment.line, tree, root_lines))
    }
  }

  // None is lost or given out twice.
  claim if root_lines.size > 0 { result.sum(share => share.size) == comments.size }

  var shares = List.filled(root_lines.size, List<Comment>())
  if root_lines.is_empty() { return shares }
  for comment in comments { shares[owner(comment.line, root_lines)].push(comment) }
  shares
}

// Takes the trees that were read from this text, and returns the comments of each one.
pub fn by_tree(text: Str, trees: [Tree]) -> List<List<Comment>> {
  root_lines = trees.map(tree => tree.root.place.line)
  share_out(without_old_reports(page.comments(text), trees, root_lines), root_lines)
}
