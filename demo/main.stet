// Mirrors a folder of notes to a server, while the user keeps editing. A Map stands in for the
// server, and a file's value is its text, where a real tool would use a hash.

import reconcile { Status, WantedMap, Work, with_prefix }

type Files = WantedMap<Text, Text>

fn print_lists(title: Str, files: Files) {
  Console.print(title)
  for status in Status.all {
    if files.count(status) > 0 {
      Console.print("  {status.name}: {files.keys(status).join(", ")}")
    }
  }
}

fn perform(work: Work<Text, Text>, edit server: Map<Text, Text>) {
  if work.wanted is some(text) {
    Console.print("> upload {work.key} ({text})")
    server[work.key] = text
  } else {
    Console.print("> delete {work.key}")
    _ = server.swap_remove(work.key)
  }
}

fn main() {
  var server = Map<Text, Text>.of_pairs([
    ("notes/ideas", "fly"),
    ("notes/old", "junk"),
    ("notes/plan", "draft 1"),
  ])

  var files = Files.new()
  files.want("notes/ideas", "fly")
  files.want("notes/plan", "draft 2")
  files.want("notes/todo", "buy milk")
  print_lists("Before the server has said anything:", files)

  files.report_listing(with_prefix("notes/"), server)
  print_lists("After a listing of notes/:", files)

  upload = files.start("notes/plan")
  perform(upload, edit server)
  files.want("notes/plan", "draft 3")
  files.finish(upload)
  print_lists("After the plan was edited during its upload:", files)

  for key in files.next(100) {
    work = files.start(key)
    perform(work, edit server)
    files.finish(work)
  }

  print_lists("After the rest of the work:", files)
}
