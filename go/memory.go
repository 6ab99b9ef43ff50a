package ferry

// #include "library.h"
import "C"

import "unsafe"

// An arena holds one call's arguments and its result in C's memory, where they need no pinning.
type arena struct {
	blocks []unsafe.Pointer
	unused []byte
	err    error // Set if an argument couldn't be converted.
}

const blockSize = 1024

// allocate returns zeroed room for count values, which lasts until the arena is freed.
func allocate[T any](a *arena, count int) *T {
	var value T
	size := max((count*int(unsafe.Sizeof(value))+7)&^7, 8)
	if size > len(a.unused) {
		capacity := max(size, blockSize)
		block := zeroed(C.size_t(capacity))
		a.blocks = append(a.blocks, block)
		a.unused = unsafe.Slice((*byte)(block), capacity)
	}

	room := (*T)(unsafe.Pointer(&a.unused[0]))
	a.unused = a.unused[size:]
	return room
}

func (a *arena) free() {
	for _, block := range a.blocks {
		C.free(block)
	}
}

// cgo's malloc never returns nil.
func zeroed(size C.size_t) unsafe.Pointer {
	block := C.malloc(size)
	clear(unsafe.Slice((*byte)(block), size))
	return block
}

func free[T any](value *T) { C.free(unsafe.Pointer(value)) }

func newHeap() *C.ferry_Heap { return (*C.ferry_Heap)(zeroed(C.sizeof_ferry_Heap)) }

// freeHeap frees every value that the library made with the heap.
func freeHeap(heap *C.ferry_Heap) {
	C.ferry_free_heap(heap)
	free(heap)
}

// member views a C union, which cgo shows as an array of bytes, as one of its members.
func member[T, Union any](union *Union) *T { return (*T)(unsafe.Pointer(union)) }
