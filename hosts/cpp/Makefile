# Builds the C++ programs into dist/, once the library has been built in dist/c.
DIST = ../../dist
LIBRARY = $(DIST)/assembler_rt.o $(DIST)/assembler_try.o $(DIST)/c/libassembler.a
PROGRAMS = $(DIST)/lobby $(DIST)/tests $(DIST)/load $(DIST)/awkward $(DIST)/hunt
CFLAGS = -O2
CXXFLAGS = -std=c++17 -O2 -Wall -Wextra -Werror

all: $(PROGRAMS)

$(PROGRAMS): $(DIST)/%: %.cpp $(wildcard *.hpp) $(LIBRARY)
	$(CXX) $(CXXFLAGS) -iquote $(DIST)/c $< $(LIBRARY) -pthread -o $@

# Its recipes name their fields.
$(DIST)/hunt: CXXFLAGS += -std=c++20

$(DIST)/%.o: $(DIST)/c/%.c $(DIST)/c/assembler.h
	$(CC) $(CFLAGS) -c $< -o $@
