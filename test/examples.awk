# Writes each example in some pages to `folder`, as example_N.stet, and the output that's shown after
# it as example_N.txt.

/^```stet$/ { file = folder "/example_" ++count ".stet"; next }
/^```text$/ { file = folder "/example_" count ".txt"; next }
/^```/ { file = ""; next }
file { print > file }
