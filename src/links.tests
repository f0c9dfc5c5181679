fn below(folder: Str, path: Str) -> Text? {
  names_below(folder, path).map(names => names.join("/"))
}

expect below(".", "./a//b") == "a/b" and below("../out/", "../out/a") == "a"
expect below("/", "/a") == "a" and below("out", "out") == ""
expect below(".", "/a") is none and below("/out", "out/a") is none
expect below("out", "outer/a") is none and below("out/a", "out") is none
expect below(".", "a/../../b") is none

expect leads_out("/photos", 3, [".", "/home/out"]) and leads_out("../../a", 1, ["..", "/home/out"])
expect not leads_out("a", 0, ["/out"]) and not leads_out("../a", 1, ["/out"])

expect not leads_out("../out/a", 0, [".", "/out"])
  and not leads_out("/alias/a", 0, ["alias", "/out"])

expect not leads_out("/photos", 0, [".", "/"])
