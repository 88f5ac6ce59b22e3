type Number = Int where 0 <= it <= 13
type Step = resize(Number) | swap(Number, Number)

// Checks that each new page is all zeros, and fills it with a mark that no other page has.
fn mark_new_pages(edit blocks: Blocks, edit marks: List<u8>) {
  while marks.size < blocks.count {
    edit page = blocks.at(marks.size)
    expect page == List.filled(page.size, u8(0))
    var mark: u8 = 1
    while marks.has(mark) { mark += 1 }
    page.fill(mark)
    marks.push(mark)
  }
}

test "pages behave as a plain list of them would, in as few blocks as hold them" (
  steps: List<Step>,
) {
  page_size = each(3, small_page_size + 1)
  block_size = each(1, 4) * page_size
  var blocks = Blocks.new(page_size, block_size), marks = List<u8>()
  for step in steps {
    match step {
      :resize(count) => {
        blocks.resize(count)
        marks.truncate(count)
        expect blocks.count == count
        mark_new_pages(edit blocks, edit marks)
      }
      :swap(a, b) => if marks.size > 0 {
        blocks.swap(a % marks.size, b % marks.size)
        marks.swap(a % marks.size, b % marks.size)
      }
    }

    for page, mark in marks { expect blocks.at(page) == List.filled(page_size, mark) }
    expect blocks.blocks.size == marks.size.ceil_div(block_size / page_size)
    expect blocks.blocks.all(block => block.size < block_size + block_step)
  }
}

test "kept pages that were swapped in from freed blocks keep their bytes and their order" {
  var blocks = Blocks.new(each(3, small_page_size + 1), block_size: each(1, 12, 10_000))
  blocks.resize(9)
  for page in 0..9 { blocks.at(page).fill(u8(page + 1)) }
  for (a, b) in [(0, 8), (1, 2), (2, 3), (1, 6)] { blocks.swap(a, b) }
  blocks.resize(3)
  blocks.resize(5)
  expect List.filled_by(5, page => blocks.at(page)[2]) == [9, 7, 4, 0, 0]
}

test "a job with less than a block of pages takes only their bytes" {
  var blocks = Blocks.new(page_size: 100)
  for count in [2, 5, 1, 0] {
    blocks.resize(count)
    expect blocks.blocks.sum(block => block.size) == count * 100
  }
}
