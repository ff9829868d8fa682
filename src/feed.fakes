pub fn incident_entries(items: [Item]) -> List<bulletin.Entry> {
  items.filter_map(item => if item is :incident(entry) { copy entry } else { none })
}
