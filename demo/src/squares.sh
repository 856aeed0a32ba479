# Writes a table of squares to the C file $1, and its declaration to the header $2.
set -e
echo 'const int squares[4] = {0, 1, 4, 9};' > "$1"
echo 'extern const int squares[4];' > "$2"
