/* raingrid.c - load a climate grid of rain rates, and keep it in memory. */
#include "raingrid.h"

#include <ctype.h>
#include <errno.h>
#include <float.h>
#include <limits.h>
#include <stdio.h>
#include <stdlib.h>
#include <string.h>

/* The functions that return int give 1, or set the error and give 0. */
typedef struct reader {
    FILE *file;
    char *text;         /* the current line, without its comment */
    size_t room;        /* bytes allocated for text */
    char *at;           /* the part of text that is still to be read */
    unsigned long line;
    rg_error *error;
} reader;

static int refuse(reader *in, const char *reason)
{
    in->error->line = in->line;
    in->error->reason = reason;
    return 0;
}

static int refuse_with_errno(reader *in)
{
    in->error->line = 0;
    in->error->reason = strerror(errno);
    return 0;
}

/* Returns the array with room for an item at `index`, or NULL, leaving it as
 * it was. Arrays grow as the file is read, so that a header cannot claim
 * memory for cells which are not there. */
static void *make_room(void *items, size_t *room, size_t index, size_t item_size)
{
    size_t wanted;

    if (index < *room) return items;
    if (*room > (size_t)-1 / 2 / item_size) return NULL;
    wanted = *room == 0 ? 64 : *room * 2;
    items = realloc(items, wanted * item_size);
    if (items != NULL) *room = wanted;
    return items;
}

/* Skips spaces, and says whether the line has anything after them. */
static int has_more(reader *in)
{
    while (isspace((unsigned char)*in->at)) in->at++;
    return *in->at != '\0';
}

static int read_line(reader *in)
{
    size_t size;
    char *grown;
    int c;

    in->line++;
    for (size = 0;; size++) {
        grown = make_room(in->text, &in->room, size, 1);
        if (grown == NULL) return refuse(in, "out of memory");
        in->text = grown;
        c = getc(in->file);
        if (c == EOF || c == '\n') break;
        if (c == '\0') return refuse(in, "this is not a text file");
        in->text[size] = (char)(c == '#' ? '\0' : c);
    }
    in->text[size] = '\0';
    in->at = in->text;

    /* Some editors begin a file with UTF-8's byte order mark, and hide it. */
    if (in->line == 1 && strncmp(in->at, "\xEF\xBB\xBF", 3) == 0) in->at += 3;
    return ferror(in->file) ? refuse_with_errno(in) : 1;
}

/* Moves to the next line that is not blank, or else to the end of the file. */
static int next_line(reader *in)
{
    do {
        if (!read_line(in)) return 0;
    } while (!has_more(in) && !feof(in->file));
    return 1;
}

static int ends_word(const char *at)
{
    return *at == '\0' || isspace((unsigned char)*at);
}

/* Moves to the next line, and past the word that it has to begin with. */
static int begin_line(reader *in, const char *word, const char *reason)
{
    size_t size = strlen(word);

    if (!next_line(in)) return 0;
    if (strncmp(in->at, word, size) != 0 || !ends_word(in->at + size))
        return refuse(in, reason);
    in->at += size;
    return 1;
}

/* Reads a line such as "rows 181". */
static int read_count(reader *in, const char *word, int least, int *count,
                      const char *reason)
{
    long value;

    if (!begin_line(in, word, reason)) return 0;
    errno = 0;
    value = strtol(in->at, &in->at, 10);
    if (errno != 0 || value < least || value > INT_MAX || has_more(in))
        return refuse(in, reason);
    *count = (int)value;
    return 1;
}

/* Call has_more first, so that the number's sign is the next character. */
static int read_number(reader *in, double *value)
{
    char *end;

    errno = 0;
    *value = strtod(in->at, &end);
    if (end == in->at || !ends_word(end)) return refuse(in, "expected a number");

    /* A negative number that underflows must not pass for zero. */
    if (errno == ERANGE && *value == 0 && *in->at == '-') *value = -DBL_MIN;
    in->at = end;
    return 1;
}

static int read_header(reader *in, rain_grid *grid)
{
    const char *no_percents = "expected `percents` and at least one number";
    size_t room = 0;
    double *grown;

    if (!read_count(in, "rows", 2, &grid->rows, "expected `rows` and a count of 2 or more")
        || !read_count(in, "columns", 1, &grid->columns,
                       "expected `columns` and a count of 1 or more")
        || !begin_line(in, "percents", no_percents))
        return 0;
    while (has_more(in)) {
        grown = make_room(grid->percents, &room, grid->levels, sizeof *grown);
        if (grown == NULL) return refuse(in, "out of memory");
        grid->percents = grown;
        if (!read_number(in, &grid->percents[grid->levels++])) return 0;
    }
    return grid->levels > 0 ? 1 : refuse(in, no_percents);
}

/* Adds the next line's rates to the `*used` that the grid has so far. */
static int read_cell(reader *in, rain_grid *grid, size_t *used, size_t *room)
{
    size_t level;
    double rate;
    float *grown;

    if (!next_line(in)) return 0;
    if (!has_more(in) || strncmp(in->at, "end", 3) == 0)
        return refuse(in, "there are too few cells");
    for (level = 0; level < grid->levels; level++) {
        if (!has_more(in)) return refuse(in, "this cell has too few rates");
        if (!read_number(in, &rate)) return 0;
        /* Written this way round so that NaN fails too. */
        if (!(rate >= 0 && rate <= FLT_MAX))
            return refuse(in, "a rate is negative or not finite");
        grown = make_room(grid->rates, room, *used, sizeof *grown);
        if (grown == NULL) return refuse(in, "out of memory");
        grid->rates = grown;
        grid->rates[(*used)++] = (float)rate;
    }
    return has_more(in) ? refuse(in, "this cell has too many rates") : 1;
}

static int read_grid(reader *in, rain_grid *grid)
{
    size_t used = 0, room = 0;
    int row, column;

    if (!read_header(in, grid)) return 0;
    for (row = 0; row < grid->rows; row++)
        for (column = 0; column < grid->columns; column++)
            if (!read_cell(in, grid, &used, &room)) return 0;

    /* Without this, a file cut off inside its last number would look whole. */
    if (!begin_line(in, "end", "expected `end` after the last cell")) return 0;
    if (!has_more(in) && !next_line(in)) return 0;
    return has_more(in) ? refuse(in, "there is more after `end`") : 1;
}

rain_grid *rg_load(const char *path, rg_error *error)
{
    reader in = {0};
    rain_grid *grid;
    int loaded;

    in.error = error;
    in.file = fopen(path, "rb");
    if (in.file == NULL) {
        refuse_with_errno(&in);
        return NULL;
    }
    grid = calloc(1, sizeof *grid);
    loaded = grid != NULL ? read_grid(&in, grid) : refuse(&in, "out of memory");
    free(in.text);
    fclose(in.file);
    if (loaded) return grid;
    rg_free(grid);
    return NULL;
}

const float *rg_cell(const rain_grid *grid, long row, long column)
{
    if (row < 0 || row >= grid->rows || column < 0 || column >= grid->columns)
        return NULL;
    return grid->rates + ((size_t)row * grid->columns + column) * grid->levels;
}

void rg_free(rain_grid *grid)
{
    if (grid == NULL) return;
    free(grid->percents);
    free(grid->rates);
    free(grid);
}
