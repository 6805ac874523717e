import uploads
import ./views/masthead { Masthead, Notices }
import ./state/log
import ./views/sidebar { Sidebar }
import ./views/summary { Summary }
import ./views/timeline { Timeline }

// No handler reads a file of over 150 MB, since a larger one could crash the tab.
claim before Files.read_bytes(file) {
  any Files.size(measured) returned size { measured == file and size <= 150_000_000 }
}

claim never uses Files.read_text

view Page() {
  <uploads.DropZone class="app" on.files={masthead.open_first(value)}>
    <Masthead/>
    <main><Notices/><Summary/><Timeline key={log.opened_count}/></main>
    <Sidebar key={log.opened_count}/>
  </uploads.DropZone>
}
