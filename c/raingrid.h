/* raingrid.h - load a climate grid of rain rates, and keep it in memory.
 *
 * ANSI C, with no dependencies. README.md describes the file format. A grid
 * never changes once it is loaded, so several threads may read it at once.
 */
#ifndef RAINGRID_H
#define RAINGRID_H

#include <stddef.h>

typedef struct rain_grid {
    int rows;           /* north pole to south pole, both included */
    int columns;        /* east from the date line, which is not repeated */
    size_t levels;      /* how many percentages there are */
    double *percents;   /* of the year, in the file's order */
    float *rates;       /* mm/h, by row, then column, then level */
} rain_grid;

typedef struct rg_error {
    unsigned long line; /* 0 if the file could not be opened or read */
    const char *reason; /* not to be freed */
} rg_error;

/* Returns the grid, or fills in *error and returns NULL. */
rain_grid *rg_load(const char *path, rg_error *error);

/* Returns the cell's `levels` rates, or NULL if there is no such cell. */
const float *rg_cell(const rain_grid *grid, long row, long column);

void rg_free(rain_grid *grid);

#endif
