#!/bin/sh
# Checks that the memory which a build needs goes by its budget, however many fields there are.
set -e
stet build checks/working_memory.stet -o tmp/working-memory
{
  echo flags 2000 1000 8 16
  for shape in flags thresholds chains; do
    for fields in 20 200 1000; do
      echo $shape 500 $fields 2 2
    done
  done
} | xargs -L 1 -P 2 tmp/working-memory
