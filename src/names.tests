fn shared_path(names: [Text]) -> Text { Folder.shared_by(names).path }

test shared_path {
  ["/data/a/x", "/data/ab/y"] => "/data/"
  ["/data/x"]                 => "/data/"
  ["/x", "/data/y"]           => "/"
  ["/x", "y"]                 => ""
}
