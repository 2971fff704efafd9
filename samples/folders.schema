# A tree of folders, in which a file or a folder may be in more than one place.
table Folder = 1 {
  name: string
  files: [File]?
  folders: [Folder]?
}

table File = 2 {
  name: string
  is_hidden: bool
  contents: [u8]
}

root Folder
