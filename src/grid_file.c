// The glue between grid_file.stet and the C module. A GridFile is a rain_grid.
// files: c
// cc: -Ic c/raingrid.c
#include <stdio.h>
#include <stdlib.h>
#include <string.h>
#include "raingrid.h"
#include "stet.h"

static void grid_file_free_GridFile(GridFile *self) { rg_free((rain_grid *)self); }

static StetOutcome grid_file_GridFile_open(Text folder, Text name, StetOutcome ok(GridFile *result)) {
  if (strlen(name.data) != name.size || strchr(name.data, '/'))
    return stet_fail("expected the name of a file in the grids folder");

  size_t path_size = folder.size + name.size + sizeof "/";
  char *path = stet_allocate(path_size);
  snprintf(path, path_size, "%s/%s", folder.data, name.data);

  rg_error error;
  rain_grid *grid = rg_load(path, &error);
  if (grid) return ok((GridFile *)grid);
  return error.line == 0 ? stet_fail("%s", error.reason) : stet_fail("line %lu: %s", error.line, error.reason);
}

static Shape grid_file_GridFile_shape(GridFile *self) {
  const rain_grid *grid = (rain_grid *)self;
  return (Shape){.rows = grid->rows, .columns = grid->columns};
}

static F64List grid_file_GridFile_percents(GridFile *self) {
  const rain_grid *grid = (rain_grid *)self;
  return (F64List){.data = grid->percents, .size = grid->levels};
}

static F64List grid_file_GridFile_rates(GridFile *self, int64_t row, int64_t column) {
  const rain_grid *grid = (rain_grid *)self;
  const float *cell = rg_cell(grid, row, column);
  if (!cell) abort();  // Only a bug in the caller can ask for a cell outside the grid.

  F64List rates = {0};
  for (size_t level = 0; level < grid->levels; level++) stet_push(&rates, cell[level]);
  return rates;
}
