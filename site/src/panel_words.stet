// A heading and a few sentences on where a batch stands.
pub view Words(title: Str, children: view()) {
  <div class="words" role="status"><h2>{title}</h2><div class="detail">children()</div></div>
}
