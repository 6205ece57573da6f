// A warning that gives a count, and opens to show what it counts.
pub view WarningDetails(summary: Str, children: view()) {
  <details>
    <summary>{summary}</summary>
    children()
  </details>
}
