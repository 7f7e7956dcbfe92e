// Looks at a site's files, and changes them behind the program's back.
import file_details
import io
import server/scenarios { main_host }

pub fn site_files() -> Map<Text, List<u8>> { main_host().edit_disk(disk => copy disk.files) }

// A draft that a kill has left behind is no part of the site.
pub fn site_paths() -> List<Path> {
  var paths: List<Path> = ["site"]
  for entry in io.walk("site", _ => true) { paths.push(entry.path) }
  paths.filter(path => not path.display().contains("/draft-"))
}

// Gives the site to another account, and has later commands run under umask 077.
pub fn give_site_away() {
  main_host().run_function(() => {
    for path in site_paths() {
      file_details.chown(path, 2001, 3000)
      file_details.chmod(path, if io.stat(path)?.kind == :folder { 0o2770 } else { 0o660 })
    }

    io.sync_tree("site")
  })

  main_host().edit_disk(disk => { disk.default_umask = 0o077 })
}

pub fn expect_site_still_shared() {
  main_host().run_function(() => {
    for path in site_paths() {
      found = file_details.metadata(path, follow: false) else panic("it was listed")
      mode = if found.kind is :folder { 0o2770 } else { 0o660 }
      name = path.display()
      expect (name, found.user, found.group, found.mode) == (name, 2001, 3000, mode)
    }
  })
}

// Runs the scene while another program holds one of the site's locks.
pub fn while_locked(name: Str, scene: fn()) {
  main_host().run_function(() => {
    _lock = io.lock("site/locks/{name}")
    scene()
  })
}

pub fn remove_locks_folder() { main_host().run_function(() => io.remove_tree("site/locks")) }
