# Copies README.md's examples into a folder: the Nth program to N.stet, and what it's said to print
# to N.txt. Run it as `awk -v folder=FOLDER -f test/examples.awk README.md`.

/^```stet$/ { file = folder "/" (++count) ".stet"; next }
/^```text$/ { file = folder "/" count ".txt"; next }
/^```$/ { file = ""; next }
file != "" { print > file }
