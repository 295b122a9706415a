// The heading of the desk at a question or its verdict.
import ./exam { paper_size }

pub view Heading(question: Int, children: view()) {
  <header>
    <h2>children()</h2>
    <span class="badge">"Word {question + 1} of {paper_size}"</span>
  </header>
}
